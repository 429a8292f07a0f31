#!/usr/bin/env node
// A swipe that starts on a slider either scrolls the page or moves the slider, and never both.
import assert from "node:assert/strict";
import { phone, withPlayers } from "./parts/player.mjs";

// How far each swipe goes to the right and down. The browser's choice is hardest at 45°.
const straight = [[0, -100], [0, 100]], level = [[80, 0], [-80, 0], [0, 0]];
const slanting = [[80, -80], [-80, 80], [80, -78], [80, -82], [-40, -80], [80, 40]];

await withPlayers(async (play) => {
  await play("a swipe from the arrow's slider scrolls, or is one move", phone(390, 800), async (player) => {
    await player.skipGust();
    await player.slide("Wind from", 240);
    await player.slide("Wind from", 252);
    await player.swipe([[120, 635]], [[120, 435]]);
    assert.ok((await player.scrolled()) > 0);
    assert.equal(await player.reading(), "From the west, 252°");
    await player.press("Undo");
    assert.equal(await player.reading(), "From the south-west, 240°");

    await player.slide("Wind from", 252);
    await player.scrollTo(0);
    await player.swipe([[180, 635]], [[280, 535]]);
    if ((await player.scrolled()) === 0) await player.press("Undo");
    assert.equal(await player.reading(), "From the west, 252°");
  });

  for (const slider of ["Wind from", "Time"]) {
    await play(`every swipe from ${slider}`, phone(390, 664), async (player) => {
      await player.skipGust();
      const read = async () => ({
        answer: await player.answer(),
        clock: await player.text(".clock"),
        thumb: await player.on(slider, (it) => it.value),
      });

      for (const way of [...straight, ...level, ...slanting]) {
        await player.slide("Wind from", 252);
        await player.slide("Time", 44);
        await player.scrollTo(120);
        const before = await read(), from = await player.pointOn(slider, 0.4);
        await player.swipe([from], [[from[0] + way[0], from[1] + way[1]]]);
        const after = await read(), hasScrolled = (await player.scrolled()) !== 120;
        if (!slanting.includes(way)) assert.equal(hasScrolled, straight.includes(way), `${way}: the scroll is wrong`);
        if (hasScrolled) {
          assert.deepEqual(after, before, `${way}: it scrolled and moved the slider`);
        } else if (slider === "Time") {
          assert.notEqual(after.clock, before.clock, `${way}: it did nothing`);
        } else {
          assert.ok(after.answer[0].endsWith(` ${after.thumb}°`) && after.thumb !== "252", `${way}: it did nothing`);
          await player.press("Undo");
          assert.deepEqual(await read(), before, `${way}: it was more than one move`);
        }
      }

      await player.press("Undo");
      assert.equal(await player.reading(), "No arrow yet", "a scroll was a move");
    });
  }

  await play("a scroll from the clock doesn't pause the gust", phone(390, 664), async (player) => {
    await player.press("Let the wind come");
    const [x, y] = await player.pointOn("Time", 0.99);
    await player.swipe([[x, y]], [[x, y - 60]]);
    assert.equal(await player.on(".timeline button", (it) => it.ariaLabel), "Pause");
  });

  await play("a pinch with either finger on the slider is no move", phone(390, 800), async (player) => {
    await player.skipGust();
    const from = [[150, 635], [150, 300]], to = [[230, 700], [100, 100]];
    for (const order of [[0, 1], [1, 0]]) {
      await player.swipe(order.map((id) => from[id]), order.map((id) => to[id]));
      assert.equal(await player.reading(), "No arrow yet");
      assert.equal(await player.canUndo(), false);
    }
  });
});
