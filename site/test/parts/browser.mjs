// Serves the built site, and drives Chromium through DevTools. It knows nothing of the game, which
// player.mjs plays.
import { spawn } from "node:child_process";
import { once } from "node:events";
import { mkdtempSync, readFileSync, rmSync } from "node:fs";
import { createServer } from "node:http";
import { tmpdir } from "node:os";
import { extname, join } from "node:path";

const types = { ".html": "text/html", ".css": "text/css", ".js": "text/javascript" };

function serveFile(request, response) {
  const { pathname } = new URL(request.url, "http://127.0.0.1");
  const file = join(process.env.SITE, pathname === "/" ? "index.html" : pathname);
  try {
    const body = readFileSync(file);
    response.writeHead(200, { "content-type": types[extname(file)] ?? "image/svg+xml" }).end(body);
  } catch {
    response.writeHead(404).end();
  }
}

// `send` gives a DevTools command, and `heard` waits for an event. Each message ends in a zero byte.
function connect(chromium) {
  const waiting = new Map();
  let unread = "", lastId = 0;
  chromium.stdio[4].setEncoding("utf8").on("data", (text) => {
    const messages = (unread + text).split("\0");
    unread = messages.pop();
    for (const message of messages.map((it) => JSON.parse(it))) {
      waiting.get(message.id ?? message.method)?.(message);
    }
  });

  const heard = (key) => new Promise((resolve) => waiting.set(key, resolve));
  const send = async (method, params = {}, sessionId = undefined) => {
    const id = ++lastId;
    chromium.stdio[3].write(JSON.stringify({ id, method, params, sessionId }) + "\0");
    const reply = await heard(id);
    if (reply.error) throw new Error(`${method}: ${reply.error.message}`);
    return reply.result;
  };

  return { send, heard };
}

// Calls `use` with a function that opens a blank tab, in a browser that lasts until it returns.
export async function withBrowser(use) {
  const server = createServer(serveFile).listen(0, "127.0.0.1");
  await once(server, "listening");
  const profile = mkdtempSync(join(tmpdir(), "gust-"));
  const flags = ["--headless", "--disable-background-networking", "--remote-debugging-pipe"];
  flags.push(`--user-data-dir=${profile}`);

  // Chromium's sandbox doesn't work for root.
  if (process.getuid?.() === 0) flags.push("--no-sandbox");
  const chromium = spawn(process.env.CHROME_PATH ?? "chromium", flags, {
    stdio: ["ignore", "ignore", "ignore", "pipe", "pipe"],
    timeout: 300_000,
  });

  // If Chromium goes, so does the server, and node then fails on the command that got no reply.
  const closed = once(chromium, "close").finally(() => server.close());
  const browser = connect(chromium);
  try {
    return await use(() => openTab(browser, `http://127.0.0.1:${server.address().port}`));
  } finally {
    browser.send("Browser.close");
    await closed;
    rmSync(profile, { recursive: true, force: true, maxRetries: 5 });
  }
}

async function openTab(browser, origin) {
  const { targetId } = await browser.send("Target.createTarget", { url: "about:blank" });
  const { sessionId } = await browser.send("Target.attachToTarget", { targetId, flatten: true });
  const send = (method, params) => browser.send(method, params, sessionId);
  await send("Page.enable");

  const visit = async (path) => {
    const loaded = browser.heard("Page.loadEventFired");
    await send("Page.navigate", { url: origin + path });
    await loaded;
  };

  // Calls a function in the page. It may use nothing from outside itself but its arguments.
  const run = async (code, ...values) => {
    const written = values.map((it) => (typeof it === "function" ? it : JSON.stringify(it)));
    const call = { expression: `(${code})(${written})`, awaitPromise: true, returnByValue: true };
    const { result, exceptionDetails } = await send("Runtime.evaluate", call);
    if (exceptionDetails) throw new Error(result.description ?? exceptionDetails.text);
    return result.value;
  };

  return { send, visit, run, heard: browser.heard, close: () => browser.send("Target.closeTarget", { targetId }) };
}
