#!/usr/bin/env node
// On any screen of at least 320 by 300, the whole hill fits, and one finger reaches every control.
import assert from "node:assert/strict";
import { phone, withPlayers } from "./parts/player.mjs";

// This runs in the page. It's true if all of the element is on the screen, with nothing over it.
function isInView(element) {
  const { left, top, right, bottom } = element.getBoundingClientRect();
  const fits = left >= 0 && top >= -0.5 && right <= innerWidth + 0.5 && bottom <= innerHeight + 0.5;
  return fits && element.contains(document.elementFromPoint((left + right) / 2, (top + bottom) / 2));
}

// So does this. It finds a swipe toward an element that draws no arrow, or none if there's no room.
function swipeToward(element) {
  const { x, y, width, height } = element.getBoundingClientRect();
  const across = Math.min(x + width / 2, innerWidth - 8), isBelow = y + height / 2 > innerHeight / 2;
  for (let inset = 30; inset < innerHeight - 50; inset += 10) {
    const down = isBelow ? innerHeight - inset : inset;
    if (document.elementFromPoint(across, down).closest(".drawable")) continue;
    const length = Math.min(Math.abs(y + height / 2 - innerHeight / 2) + 20, innerHeight - inset - 5);
    return [[across, down], [across, isBelow ? down - length : down + length]];
  }
}

async function swipeTo(player, name) {
  for (let swipes = 0; !(await player.on(name, isInView)); swipes++) {
    const swipe = await player.on(name, swipeToward);
    assert.ok(swipe && swipes < 12, `${name} can't be reached`);
    await player.swipe([swipe[0]], [swipe[1]], 4);
  }
}

async function tapOn(player, name) {
  await swipeTo(player, name);
  await player.tap(await player.pointOn(name));
  await player.waitOutDoubleTap();
}

// This runs in the page too, and names each control for the steps above.
function nameControls() {
  const controls = (document.querySelector("dialog") ?? document).querySelectorAll("button, input, select");
  return [...controls].filter((it) => it.checkVisibility()).map((control, place) => {
    control.dataset.name = `${control.ariaLabel ?? control.textContent} ${place}`;
    return `[data-name="${control.dataset.name}"]`;
  });
}

// These are on each side of every size at which the layout changes.
const widths = [320, 480, 559, 560, 639, 640, 899, 900], heights = [300, 360, 361, 520, 660, 900];

await withPlayers(async (play) => {
  for (const [width, height] of [[568, 320], [598, 300], [639, 320], [320, 300]]) {
    await play(`one finger plays a hillside at ${width} by ${height}`, phone(width, height), async (player) => {
      await tapOn(player, "Let the wind come");
      assert.ok(await player.on("#farm", isInView), "the hill doesn't fit");
      await player.dragClockToEnd();
      const starts = await player.tab.run(() => [...document.querySelectorAll(".time")].filter((it) => {
        const box = it.getBoundingClientRect();
        return box.top >= 0 && box.bottom <= innerHeight;
      }).length);
      assert.equal(starts, 8);

      await player.swipe([await player.pointOn("#farm", 0.2)], [await player.pointOn("#farm", 0.8)]);
      for (const name of ["Lock in the arrow", "Turbine B", "Reveal the front"]) await tapOn(player, name);
      assert.match(await player.text(".verdict"), /You drew 270°/);
      assert.equal(await player.text(".total"), "70 points");
    });
  }

  for (const stage of ["still", "aiming", "picking", "revealed", "summary"]) {
    await play(`${stage}, on every screen`, phone(320, 300), async (player) => {
      await player.reach(stage);
      for (const [width, height] of widths.flatMap((width) => heights.map((height) => [width, height]))) {
        await player.resize(phone(width, height));
        await player.tab.run(() => scrollTo(0, 0));
        const size = `${width} by ${height}`;
        assert.ok(await player.on("#farm", isInView), `the hill doesn't fit ${size}`);
        const { hill, overflows } = await player.tab.run(() => ({
          hill: document.querySelector("#farm").getBoundingClientRect().toJSON(),
          overflows: [...document.querySelectorAll("html, header, #panel")].some((it) => it.scrollWidth > it.clientWidth),
        }));
        assert.ok(hill.width >= 250 && hill.height >= 170, `the hill is tiny at ${size}`);
        assert.ok(height - hill.height >= 100, `the hill leaves no room to swipe at ${size}`);
        assert.ok(!overflows, `something is cut off at ${size}`);
      }
    });

    for (const screen of [phone(320, 300), phone(560, 300)]) {
      await play(`${stage}, every control at ${screen.width} by 300`, screen, async (player) => {
        await player.reach(stage);
        const answer = await player.answer(), names = await player.tab.run(nameControls);
        for (const name of [...names, names[0]]) await swipeTo(player, name);
        assert.deepEqual(await player.answer(), answer);
        if (stage !== "still") return;
        await tapOn(player, "How to play");
        for (const name of await player.tab.run(nameControls)) await swipeTo(player, name);
      });
    }
  }
});
