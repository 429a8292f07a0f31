#!/usr/bin/env node
// On any screen of at least 320 by 300, the whole hill fits, and one finger reaches every control.
import assert from "node:assert/strict";
import { phone, withPlayers } from "./parts/player.mjs";

// This runs in the page. It's true if all of the element is on the screen, with nothing over it.
function isInView(element) {
  const { left, top, right, bottom } = element.getBoundingClientRect();
  const fits = left >= 0 && top >= -0.5 && right <= innerWidth + 0.5 && bottom <= innerHeight + 0.5;
  return fits && element.contains(document.elementFromPoint((left + right) / 2, (top + bottom) / 2));
}

// So does this. It finds a swipe toward an element that draws no arrow, or none if there's no room.
function swipeToward(element) {
  const { x, y, width, height } = element.getBoundingClientRect();
  const across = Math.min(x + width / 2, innerWidth - 8), isBelow = y + height / 2 > innerHeight / 2;
  for (let inset = 20; inset < innerHeight - 80; inset += 10) {
    const down = isBelow ? innerHeight - inset : inset;
    if (document.elementFromPoint(across, down).closest(".drawable")) continue;
    const length = Math.min(Math.abs(y + height / 2 - innerHeight / 2) + 20, innerHeight - inset - 5);
    return [[across, down], [across, isBelow ? down - length : down + length]];
  }
}

async function swipeTo(player, name) {
  for (let swipes = 0; !(await player.on(name, isInView)); swipes++) {
    const swipe = await player.on(name, swipeToward);
    assert.ok(swipe && swipes < 12, `${name} can't be reached`);
    await player.swipe([swipe[0]], [swipe[1]]);
  }
}

async function tapOn(player, name) {
  await swipeTo(player, name);
  await player.tap(await player.pointOn(name));
  await player.waitOutDoubleTap();
}

await withPlayers(async (play) => {
  for (const [width, height] of [[568, 320], [598, 300], [639, 320], [320, 300]]) {
    await play(`one finger plays a hillside at ${width} by ${height}`, phone(width, height), async (player) => {
      await tapOn(player, "Let the wind come");
      assert.ok(await player.on("#farm", isInView), "the hill doesn't fit");
      await player.slide("Time", 9999);
      const starts = await player.tab.run(() => [...document.querySelectorAll(".time")].filter((it) => {
        const box = it.getBoundingClientRect();
        return box.top >= 0 && box.bottom <= innerHeight;
      }).length);
      assert.equal(starts, 8);

      await player.swipe([await player.pointOn("#farm", 0.2)], [await player.pointOn("#farm", 0.8)]);
      for (const name of ["Lock in the arrow", "Turbine B", "Reveal the front"]) await tapOn(player, name);
      assert.match(await player.on(".verdict", (it) => it.textContent), /You drew 270°/);
      assert.equal(await player.on(".total", (it) => it.textContent), "70 points");
    });
  }
});
