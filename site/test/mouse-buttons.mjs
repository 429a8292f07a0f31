#!/usr/bin/env node
// Only the mouse's main button draws. A page test can't drag with any other.
import assert from "node:assert/strict";
import { desktop, withPlayers } from "./parts/player.mjs";

await withPlayers((play) => play("a drag with another button is no move", desktop, async (player) => {
  await player.skipGust();
  for (const [button, buttons] of [["right", 2], ["middle", 4]]) {
    await player.mouse("mouseMoved", [300, 400], 0);
    await player.mouse("mousePressed", [300, 400], buttons, button);
    await player.mouse("mouseMoved", [600, 302], buttons, button);
    await player.mouse("mouseReleased", [600, 302], 0, button);
    assert.equal(await player.reading(), "No arrow yet");
    assert.equal(await player.canUndo(), false);
  }

  await player.press("Turn anticlockwise");
  assert.equal(await player.reading(), "From the north, 359°");
  await player.pressCtrlZ();
  assert.equal(await player.reading(), "No arrow yet");
}));
