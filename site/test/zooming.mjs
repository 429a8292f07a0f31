#!/usr/bin/env node
// Two fingers on the hill zoom the page, and are no move.
import assert from "node:assert/strict";
import { phone, withPlayers } from "./parts/player.mjs";

const screen = phone(390, 664), middle = [195, 210];
const spread = (player) => player.pinch(middle, 60, 340);
const pinchOut = (player) => player.pinch(middle, 380, 40);

await withPlayers(async (play) => {
  await play("a player who zooms in during the gust can zoom out after it", screen, async (player) => {
    await player.press("Let the wind come");
    await spread(player);
    assert.ok((await player.zoom()) > 2.5);
    assert.equal(await player.reading(), "No arrow yet");
    await pinchOut(player);
    assert.equal(await player.zoom(), 1);
    assert.equal(await player.reading(), "No arrow yet");
    assert.equal(await player.canUndo(), false);

    await player.slide("Wind from", 252);
    await spread(player);
    assert.ok((await player.zoom()) > 2.5);
    assert.equal(await player.reading(), "From the west, 252°");
    await player.swipe([[195, 400]], [[195, 150]]);
    assert.equal(await player.reading(), "From the south, 180°");
    await pinchOut(player);
    assert.equal(await player.zoom(), 1);
    for (const expected of ["From the west, 252°", "No arrow yet"]) {
      await player.press("Undo");
      assert.equal(await player.reading(), expected);
    }
  });
});
