#!/usr/bin/env node
// A swipe that starts on a slider either scrolls the page or moves the slider, and never both.
import assert from "node:assert/strict";
import { phone, withPlayers } from "./parts/player.mjs";

await withPlayers(async (play) => {
  await play("a swipe from the arrow's slider scrolls, or is one move", phone(390, 800), async (player) => {
    await player.skipGust();
    await player.slide("Wind from", 240);
    await player.slide("Wind from", 252);
    await player.swipe([[120, 635]], [[120, 435]]);
    assert.ok((await player.scrolled()) > 0);
    assert.equal(await player.reading(), "From the west, 252°");
    await player.press("Undo");
    assert.equal(await player.reading(), "From the south-west, 240°");

    await player.slide("Wind from", 252);
    await player.scrollTo(0);
    await player.swipe([[180, 635]], [[280, 535]]);
    if ((await player.scrolled()) === 0) await player.press("Undo");
    assert.equal(await player.reading(), "From the west, 252°");
  });
});
