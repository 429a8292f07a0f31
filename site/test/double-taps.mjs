#!/usr/bin/env node
// Whatever a tap brings under the finger, a second tap there does nothing. For each control that
// moves the page, a first tab shows where all the others end up. The screen is then sized and
// scrolled to put the first tap just there.
import assert from "node:assert/strict";
import { phone, withPlayers } from "./parts/player.mjs";

// The page drops a second tap for 500 ms, so one that's much later than this proves nothing.
const slowestDoubleTapMs = 450;

// The first tab is tall enough to show the whole page. Below 364 pixels the hill would shrink, and
// move the controls from where that tab saw them. No phone that's this narrow is taller than 700,
// so what lies further down can't come under a finger.
const width = 320, wholePage = 1400, shortest = 370, tallest = 700;

const toggle = "[role='switch']";
const movers = {
  still: ["Let the wind come"],
  aiming: ["Watch again", "Take a clue", toggle, "Lock in the arrow"],
  picking: ["Play", "Watch again", toggle, "Reveal the front"],
  revealed: [toggle, "Next hillside"],
  summary: ["Replay Old Iron", "Take a new walk"],
};

// This runs in the page, and finds all that a press could work.
function findControls() {
  return [...document.querySelectorAll(".badge, :is(button, input, select):enabled")].map((it) => ({
    name: it.ariaLabel ?? (it.matches(".badge") ? "a hidden turbine" : it.tagName),
    ...it.getBoundingClientRect().toJSON(),
  }));
}

// So does this, which reads all that a press could change.
function readPage() {
  const texts = ".eyebrow, .total, .reading, .picked, .account, dialog, select:focus, [aria-current]";
  const isPlaying = document.querySelector("[aria-label='Pause']") !== null;
  return {
    texts: [...document.querySelectorAll(texts)].map((it) => it.textContent),
    arrow: document.querySelector(".sketch")?.outerHTML,
    switches: [...document.querySelectorAll("[role='switch']")].map((it) => it.checked),
    clock: isPlaying || document.querySelector(".clock").textContent,
  };
}

// Returns false if this machine was too slow to make it a double tap.
async function tapTwice(player, spot) {
  const start = performance.now();
  await player.tap(spot);
  const shown = await player.tab.run(readPage);
  await player.tap(spot);
  if (performance.now() - start > slowestDoubleTapMs) return false;
  assert.equal(await player.scrolled(), 0, "the first tap missed");
  assert.deepEqual(await player.tab.run(readPage), shown);
  return true;
}

const hit = new Set();
await withPlayers(async (play) => {
  for (const [stage, names] of Object.entries(movers)) {
    for (const mover of names) {
      const { from, pageHeight, others } = await play(`${stage}, ${mover}`, phone(width, wholePage), async (player) => {
        await player.reach(stage);
        const from = await player.on(mover, (it) => it.getBoundingClientRect().toJSON());
        const pageHeight = await player.on(".game", (it) => it.offsetHeight);
        await player.press(mover);
        return { from, pageHeight, others: await player.tab.run(findControls) };
      });

      for (const other of others) {
        const left = Math.max(from.left, other.left), right = Math.min(from.right, other.right);
        const spot = [(left + right) / 2, other.y + other.height / 2];
        const scroll = Math.round(from.y + from.height / 2 - spot[1]);
        const height = Math.min(pageHeight - scroll, tallest);
        if (right - left < 4 || scroll < from.height || height < Math.max(spot[1] + 40, shortest)) continue;

        const title = `${stage}, ${mover}, then ${other.name}`;
        const attempt = () => play(title, phone(width, height), async (player) => {
          await player.reach(stage);
          await player.scrollTo(scroll);
          return tapTwice(player, spot);
        });

        for (let tries = 1; (await attempt()) === false; tries++) assert.ok(tries < 20, `${title}: too slow`);
        hit.add(other.name);
      }
    }
  }
});

for (const name of ["a hidden turbine", "Time", "Wind from", "SELECT", "Turn clockwise"]) {
  assert.ok(hit.has(name), `no second tap came down on ${name}`);
}
