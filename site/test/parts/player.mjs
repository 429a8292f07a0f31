// Plays the built site, for what a page test can't do: a zoom that lasts, a release outside the
// window, a page that Back really wakes, rotors that spin, and reading the whole of the markup.
// Points are [x, y] on the screen.
import assert from "node:assert/strict";
import { setTimeout as sleep } from "node:timers/promises";
import { withBrowser } from "./browser.mjs";

// This runs in the page. It waits for the control or the element with this label, text or selector.
async function find(name) {
  for (let tries = 0; tries < 3000; tries++) {
    const isNamed = (it) => (it.ariaLabel ?? it.textContent.trim()) === name;
    const found = /^[#.[]/.test(name)
      ? document.querySelector(name)
      : [...document.querySelectorAll("button, input")].find(isNamed);
    if (found) return found;
    await new Promise((resolve) => setTimeout(resolve, 10));
  }
  throw new Error(`never saw ${name}`);
}

const between = (from, to, share) => from.map((start, axis) => start + (to[axis] - start) * share);

class Player {
  constructor(tab) {
    this.tab = tab;
  }

  // Calls `use` in the page, with the element that has this name.
  on(name, use, value = null) {
    return this.tab.run(async (find, name, use, value) => use(await find(name), value), find, name, use, value);
  }

  settle() {
    return this.tab.run(() => new Promise((done) => requestAnimationFrame(() => requestAnimationFrame(done))));
  }

  resize({ width, height, isPhone }) {
    return this.tab.send("Emulation.setDeviceMetricsOverride", { width, height, deviceScaleFactor: 1, mobile: isPhone });
  }

  async scrollTo(y) {
    await this.tab.run((y) => scrollTo(0, y), y);
    await this.settle();
  }

  // These set the scene, with no pointer.
  async press(...names) {
    for (const name of names) {
      await this.on(name, (it, name) => {
        if (it.disabled) throw new Error(`${name} is disabled`);
        it.click();
      }, name);
    }
  }

  // The slider goes to this notch, or to the one that a function picks between its two ends.
  async slide(name, notch) {
    await this.on(name, (it, notch) => {
      if (it.disabled) throw new Error(`${it.ariaLabel} is disabled`);
      it.value = typeof notch === "function" ? notch(Number(it.min), Number(it.max)) : notch;
      it.dispatchEvent(new Event("input", { bubbles: true }));
    }, notch);
  }

  dragClockToEnd() {
    return this.slide("Time", (first, last) => last);
  }

  async skipGust() {
    await this.press("Let the wind come");
    await this.dragClockToEnd();
  }

  // Plays the whole walk, and stops at each stage of each hillside, and then at the summary. A
  // hillside's stages are the phases in src/rules/round.stet. It takes one clue, on `clueOn`.
  async *walk({ clueOn } = {}) {
    for (let hillside = 1; hillside <= 5; hillside++) {
      assert.equal(await this.text(".eyebrow"), `Hillside ${hillside} of 5`);
      yield { hillside, stage: "still" };
      await this.press("Let the wind come");
      yield { hillside, stage: "watching" };
      await this.dragClockToEnd();
      await this.slide("Wind from", 14);
      if (hillside === clueOn) await this.press("Take a clue");
      yield { hillside, stage: "aiming" };
      await this.press("Lock in the arrow", "Turbine C");
      assert.equal(await this.picked(), "C");
      yield { hillside, stage: "picking" };
      await this.press("Reveal the front");
      await this.on(".paint", () => {});
      yield { hillside, stage: "revealed" };
      await this.press(hillside < 5 ? "Next hillside" : "See how you did");
    }

    yield { stage: "summary" };
  }

  // The stages before the summary are those of Old Iron, whose first clue has a switch.
  async reach(stage) {
    const oldIron = 2;
    for await (const at of this.walk({ clueOn: oldIron })) {
      if (at.stage === stage && (at.hillside === oldIron || stage === "summary")) return;
    }

    throw new Error(`there's no stage called ${stage}`);
  }

  text(name) {
    return this.on(name, (it) => it.textContent);
  }

  reading() {
    return this.text(".reading");
  }

  picked() {
    return this.tab.run(() => document.querySelector(".picked .letter")?.textContent ?? null);
  }

  canUndo() {
    return this.on("Undo", (it) => !it.disabled);
  }

  // All that the page shows of an answer: the bearing, the arrow's place and length, and the pick.
  answer() {
    return this.tab.run(() => [
      ...[...document.querySelectorAll(".reading, .picked .letter")].map((it) => it.textContent),
      ...[...document.querySelectorAll(".sketch, .sketch .arrow")].map((it) => it.getAttribute("transform")),
    ]);
  }

  scrolled() {
    return this.tab.run(() => scrollY);
  }

  zoom() {
    return this.tab.run(() => visualViewport.scale);
  }

  // The point on the screen that's this share of the way across an element, and down it.
  pointOn(name, across = 0.5, down = 0.5) {
    return this.on(name, (it, [across, down]) => {
      const box = it.getBoundingClientRect(), { offsetLeft, offsetTop, scale } = visualViewport;
      return [(box.x + box.width * across - offsetLeft) * scale, (box.y + box.height * down - offsetTop) * scale];
    }, [across, down]);
  }

  // A finger is known by its place in `points`. Chromium wants them in the zoomed page's pixels.
  async touch(type, points = []) {
    const zoom = await this.zoom();
    const touchPoints = points.flatMap((it, id) => (it ? [{ id, x: it[0] / zoom, y: it[1] / zoom }] : []));
    await this.tab.send("Input.dispatchTouchEvent", { type, touchPoints });

    // A pinch has to take effect before the zoom is read for its next step.
    if (type !== "touchMove" || touchPoints.length > 1) await this.settle();
  }

  async moveFingers(from, to, steps = 10) {
    for (let step = 1; step <= steps; step++) {
      await this.touch("touchMove", from.map((it, id) => it && between(it, to[id], step / steps)));
    }

    // The page may hear of a move only with its next frame.
    await this.settle();
  }

  // The fingers rest before they lift, so that the page doesn't go on scrolling.
  async swipe(from, to, steps = 10) {
    for (let count = 1; count <= from.length; count++) await this.touch("touchStart", from.slice(0, count));
    await this.moveFingers(from, to, steps);
    await sleep(100);
    await this.touch("touchEnd");
  }

  // Two fingers go from one distance apart to another, on each side of a point.
  pinch([x, y], from, to) {
    const apart = (gap) => [[x - gap / 2, y], [x + gap / 2, y]];
    return this.swipe(apart(from), apart(to));
  }

  async tap(point) {
    await this.touch("touchStart", [point]);
    await this.touch("touchEnd");
  }

  // `buttons` are those that are down afterward: 1 for the main one, plus 2 for the right and 4 for the middle.
  async mouse(type, [x, y], buttons, button = buttons ? "left" : "none") {
    await this.tab.send("Input.dispatchMouseEvent", { type, x, y, button, buttons, clickCount: 1 });
    await this.settle();
  }

  // This leaves the button down.
  async beginDrag(from, to) {
    await this.mouse("mouseMoved", from, 0);
    await this.mouse("mousePressed", from, 1);
    for (const share of [0.5, 1]) await this.mouse("mouseMoved", between(from, to, share), 1);
  }

  letGo(point) {
    return this.mouse("mouseReleased", point, 0, "left");
  }

  async pressCtrlZ() {
    const key = { key: "z", code: "KeyZ", windowsVirtualKeyCode: 90, modifiers: 2 };
    for (const type of ["rawKeyDown", "keyUp"]) await this.tab.send("Input.dispatchKeyEvent", { type, ...key });
    await this.settle();
  }

  // Goes Back to the page before the game, takes some steps there, and goes Forward again.
  async leaveAndReturn(steps) {
    await this.tab.run(() => (window.isSamePage = true));
    const { currentIndex, entries } = await this.tab.send("Page.getNavigationHistory");
    const goTo = async (entry) => {
      const arrived = this.tab.heard("Page.frameNavigated");
      await this.tab.send("Page.navigateToHistoryEntry", { entryId: entry.id });
      await arrived;
      await this.settle();
    };

    await goTo(entries[currentIndex - 1]);
    await steps();
    await goTo(entries[currentIndex]);
    if (!(await this.tab.run(() => window.isSamePage))) throw new Error("the page was loaded afresh");
  }

  // Goes to another tab, and comes back.
  async glanceAway() {
    const { targetId } = await this.tab.send("Target.createTarget", { url: "about:blank" });
    await this.tab.run(() => document.hidden || new Promise((done) => (document.onvisibilitychange = () => done())));
    await this.tab.send("Target.closeTarget", { targetId });
    await this.tab.send("Page.bringToFront");
    await this.settle();
  }

  waitOutDoubleTap() {
    return sleep(550);
  }
}

export const phone = (width, height) => ({ width, height, isPhone: true });
export const desktop = { width: 1280, height: 800, isPhone: false };

// Gives `use` a function that takes steps in a new tab, at the start of a walk. The tab has been
// to `earlierPages` first. If the steps fail, so does the script, once it has tried the rest.
export function withPlayers(use, earlierPages = []) {
  return withBrowser((openTab) => use(async (title, screen, steps, { walk = 7, hasMotion = false } = {}) => {
    const player = new Player(await openTab());
    await player.resize(screen);
    await player.tab.send("Emulation.setTouchEmulationEnabled", { enabled: screen.isPhone, maxTouchPoints: 5 });

    // Still rotors are much quicker to draw.
    const features = [{ name: "prefers-reduced-motion", value: hasMotion ? "no-preference" : "reduce" }];
    await player.tab.send("Emulation.setEmulatedMedia", { features });
    for (const path of [...earlierPages, `/?walk=${walk}`]) await player.tab.visit(path);
    try {
      return await steps(player);
    } catch (error) {
      console.error(`${title}: ${error.message}`);
      process.exitCode = 1;
    } finally {
      await player.tab.close();
    }
  }));
}

// Plays each walk with motion on, and returns what `look` finds in the page at these stages of each
// hillside. It may use nothing from outside itself.
export async function lookAtWalks(walks, look, stages) {
  // A small window is quicker to draw.
  const screen = { ...desktop, width: 780, height: 440 }, looks = [];
  await withPlayers(async (play) => {
    for (const walk of walks) {
      await play(`walk ${walk}`, screen, async (player) => {
        for await (const { hillside, stage } of player.walk()) {
          if (!stages.includes(stage)) continue;

          // Some turbines are turning part of the way through the gust, and all by the replay's end.
          if (stage === "watching") await player.slide("Time", (first, last) => Math.round(first + 0.6 * (last - first)));
          if (stage === "revealed") await player.dragClockToEnd();
          const where = `walk ${walk}, hillside ${hillside}, ${stage}`;
          looks.push({ hillside, stage, where, found: await player.tab.run(look) });
        }
      }, { walk, hasMotion: true });
    }
  });

  return looks;
}
