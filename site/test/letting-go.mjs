#!/usr/bin/env node
// A drag is over once the player has let go, wherever that is, or has left the page.
import assert from "node:assert/strict";
import { desktop, withPlayers } from "./parts/player.mjs";

await withPlayers(async (play) => {
  await play("a drag that Back cuts short stays where it got to", desktop, async (player) => {
    await player.skipGust();
    await player.beginDrag([300, 400], [600, 302]);
    await player.leaveAndReturn(() => player.letGo([600, 302]));
    await player.mouse("mouseMoved", [300, 600], 0);
    assert.equal(await player.reading(), "From the west, 252°");
    await player.pressCtrlZ();
    assert.equal(await player.reading(), "No arrow yet");
  });

  await play("Ctrl+Z works after a drag from the locked slider leaves the window", desktop, async (player) => {
    await player.skipGust();
    await player.slide("Wind from", 252);
    await player.press("Lock in the arrow", "Turbine B", "Turbine A");
    const [x, y] = await player.pointOn("Wind from");
    await player.beginDrag([x, y], [1400, y]);
    await player.letGo([1400, y]);
    await player.pressCtrlZ();
    assert.equal(await player.picked(), "B");
    await player.press("Reveal the front");
    assert.equal(await player.on(".total", (it) => it.textContent), "100 points");
  });
});
