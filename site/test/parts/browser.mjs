// Plays the built site in Chromium, for what a page test can't see: its CSS animations stand still,
// and it has no way to read the whole of the markup.
import { spawn } from "node:child_process";
import { once } from "node:events";
import { mkdtempSync, readFileSync, rmSync } from "node:fs";
import { createServer } from "node:http";
import { tmpdir } from "node:os";
import { extname, join } from "node:path";

const types = { ".html": "text/html", ".css": "text/css", ".js": "text/javascript" };

function serveFile(request, response) {
  const { pathname } = new URL(request.url, "http://127.0.0.1");
  const file = join(process.env.SITE, pathname === "/" ? "index.html" : pathname);
  try {
    const body = readFileSync(file);
    response.writeHead(200, { "content-type": types[extname(file)] ?? "image/svg+xml" }).end(body);
  } catch {
    response.writeHead(404).end();
  }
}

// `send` gives a DevTools command, and `heard` waits for an event. Each message ends in a zero byte.
function connect(chromium) {
  const waiting = new Map();
  let unread = "", lastId = 0;
  chromium.stdio[4].setEncoding("utf8").on("data", (text) => {
    const messages = (unread + text).split("\0");
    unread = messages.pop();
    for (const message of messages.map((it) => JSON.parse(it))) {
      waiting.get(message.id ?? message.method)?.(message);
    }
  });

  const heard = (key) => new Promise((resolve) => waiting.set(key, resolve));
  const send = async (method, params = {}, sessionId = undefined) => {
    const id = ++lastId;
    chromium.stdio[3].write(JSON.stringify({ id, method, params, sessionId }) + "\0");
    const reply = await heard(id);
    if (reply.error) throw new Error(`${method}: ${reply.error.message}`);
    return reply.result;
  };

  return { send, heard };
}

const everyStage = ["still", "watching", "aiming", "picking", "revealed"];

// This runs in the page. It returns what `look` finds at these stages of each hillside.
async function playWalk(look, stages) {
  const find = async (selector, text = "") => {
    for (let tries = 0; tries < 3000; tries++) {
      const found = [...document.querySelectorAll(selector)].find((it) => it.textContent.includes(text));
      if (found) return found;
      await new Promise((resolve) => setTimeout(resolve, 10));
    }
    throw new Error(`never saw ${selector} ${text}`);
  };

  const click = async (selector, text) => (await find(`${selector}:enabled`, text)).click();
  const slide = async (label, share) => {
    const slider = await find(`[aria-label='${label}']:enabled`);
    slider.value = Math.round(Number(slider.min) + share * (slider.max - slider.min));
    slider.dispatchEvent(new Event("input", { bubbles: true }));
    await new Promise(requestAnimationFrame);
  };

  const looks = [];
  for (let hillside = 1; hillside <= 5; hillside++) {
    const record = (stage) => stages.includes(stage) && looks.push({ hillside, stage, found: look() });
    await find(".eyebrow", `Hillside ${hillside} of 5`);
    record("still");
    await click("button", "Let the wind come");
    await slide("Time", 0.6);
    record("watching");
    await slide("Time", 1);
    await slide("Wind from", 0.5);
    record("aiming");
    await click("button", "Lock in the arrow");
    await click("[aria-label='Turbine A']");
    await find(".picked");
    record("picking");
    await click("button", "Reveal the front");
    await find(".paint");
    await slide("Time", 1);
    record("revealed");
    if (hillside < 5) await click("button", "Next hillside");
  }

  return looks;
}

// Calls `use` with a function that opens a blank tab, in a browser that lasts until it returns.
export async function withBrowser(use) {
  const server = createServer(serveFile).listen(0, "127.0.0.1");
  await once(server, "listening");
  const profile = mkdtempSync(join(tmpdir(), "gust-"));
  const flags = ["--headless", "--disable-background-networking", "--remote-debugging-pipe"];
  flags.push(`--user-data-dir=${profile}`);

  // Chromium's sandbox doesn't work for root.
  if (process.getuid?.() === 0) flags.push("--no-sandbox");
  const chromium = spawn(process.env.CHROME_PATH ?? "chromium", flags, {
    stdio: ["ignore", "ignore", "ignore", "pipe", "pipe"],
    timeout: 300_000,
  });

  // If Chromium goes, so does the server, and node then fails on the command that got no reply.
  const closed = once(chromium, "close").finally(() => server.close());
  const browser = connect(chromium);
  try {
    return await use(() => openTab(browser, `http://127.0.0.1:${server.address().port}`));
  } finally {
    browser.send("Browser.close");
    await closed;
    rmSync(profile, { recursive: true, force: true, maxRetries: 5 });
  }
}

async function openTab(browser, origin) {
  const { targetId } = await browser.send("Target.createTarget", { url: "about:blank" });
  const { sessionId } = await browser.send("Target.attachToTarget", { targetId, flatten: true });
  const send = (method, params) => browser.send(method, params, sessionId);
  await send("Page.enable");

  const visit = async (path) => {
    const loaded = browser.heard("Page.loadEventFired");
    await send("Page.navigate", { url: origin + path });
    await loaded;
  };

  // Calls a function in the page. It may use nothing from outside itself but its arguments.
  const run = async (code, ...values) => {
    const written = values.map((it) => (typeof it === "function" ? it : JSON.stringify(it)));
    const call = { expression: `(${code})(${written})`, awaitPromise: true, returnByValue: true };
    const { result, exceptionDetails } = await send("Runtime.evaluate", call);
    if (exceptionDetails) throw new Error(result.description ?? exceptionDetails.text);
    return result.value;
  };

  return { send, visit, run, heard: browser.heard, close: () => browser.send("Target.closeTarget", { targetId }) };
}

// Plays each walk, and calls `look` in the page at each stage. It may use nothing from outside itself.
export function lookAtWalks(numbers, look, stages = everyStage) {
  return withBrowser(async (openTab) => {
    const looks = [];
    for (const number of numbers) {
      const tab = await openTab();
      const features = [{ name: "prefers-reduced-motion", value: "no-preference" }];
      await tab.send("Emulation.setEmulatedMedia", { features });
      await tab.visit(`/?walk=${number}`);
      const found = await tab.run(playWalk, look, stages).catch((error) => {
        throw new Error(`walk ${number}: ${error.message}`);
      });

      for (const it of found) {
        looks.push({ ...it, where: `walk ${number}, hillside ${it.hillside}, ${it.stage}` });
      }

      await tab.close();
    }

    return looks;
  });
}
