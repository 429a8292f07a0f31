#!/usr/bin/env node
// A drag is over once the player has let go, wherever that is, or has left the page.
import assert from "node:assert/strict";
import { desktop, phone, withPlayers } from "./parts/player.mjs";

// Each is what to drag, and whether the arrow has been locked.
const drags = [["#farm", false], ["#farm", true], ["Wind from", false], ["Wind from", true], ["Time", false]];

// Ways for a drag that has got to `at` to end.
const endings = {
  async "a release outside the window"(player, at) {
    await player.letGo([1400, at[1]]);
  },
  "Back": (player, at) => player.leaveAndReturn(() => player.letGo(at)),
  "another tab": (player) => player.glanceAway(),
  "a release that's never reported": (player, at) => player.mouse("mouseMoved", [at[0] + 3, at[1]], 0),
  async "a release while the right button is down"(player, at) {
    await player.mouse("mousePressed", at, 3, "right");
    await player.mouse("mouseReleased", at, 2, "left");
  },
};

await withPlayers(async (play) => {
  await play("a drag that Back cuts short stays where it got to", desktop, async (player) => {
    await player.skipGust();
    await player.beginDrag([300, 400], [600, 302]);
    await player.leaveAndReturn(() => player.letGo([600, 302]));
    await player.mouse("mouseMoved", [300, 600], 0);
    assert.equal(await player.reading(), "From the west, 252°");
    await player.pressCtrlZ();
    assert.equal(await player.reading(), "No arrow yet");
  });

  await play("Ctrl+Z works after a drag from the locked slider leaves the window", desktop, async (player) => {
    await player.skipGust();
    await player.slide("Wind from", 252);
    await player.press("Lock in the arrow", "Turbine B", "Turbine A");
    const [x, y] = await player.pointOn("Wind from");
    await player.beginDrag([x, y], [1400, y]);
    await player.letGo([1400, y]);
    await player.pressCtrlZ();
    assert.equal(await player.picked(), "B");
    await player.press("Reveal the front");
    assert.equal(await player.text(".total"), "100 points");
  });

  for (const [name, isLocked] of drags) {
    for (const [ending, end] of Object.entries(endings)) {
      await play(`${isLocked ? "locked " : ""}${name}, ended by ${ending}`, desktop, async (player) => {
        await player.skipGust();
        await player.slide("Wind from", 252);
        if (isLocked) await player.press("Lock in the arrow");
        const earlier = [await player.answer()];
        await player.press(isLocked ? "Turbine B" : "Turn clockwise");
        const before = await player.answer(), at = await player.pointOn(name, 0.6);
        await player.beginDrag(await player.pointOn(name, 0.3), at);
        const read = async () => [await player.answer(), await player.on("Time", (it) => it.value)];
        const reached = await read();
        if (`${reached[0]}` !== `${before}`) earlier.push(before);
        assert.equal(earlier.length, name === "#farm" || (name === "Wind from" && !isLocked) ? 2 : 1);

        await end(player, at);
        assert.deepEqual(await read(), reached, "it didn't stay where it had got to");
        await player.pressCtrlZ();
        assert.deepEqual(await player.answer(), earlier.pop(), "Ctrl+Z didn't take back one move");

        // A slider's thumb would follow the mouse from wherever it now is.
        const undone = await read();
        for (const share of [0.6, 0.61, 0.69, 0.7, 0.71]) await player.mouse("mouseMoved", await player.pointOn(name, share), 0);
        assert.deepEqual(await read(), undone, "it followed a mouse that isn't pressed");
      });
    }
  }

  for (const name of ["#farm", "Wind from"]) {
    await play(`a finger's drag on ${name}, ended by Back`, phone(390, 800), async (player) => {
      await player.skipGust();
      const from = await player.pointOn(name, 0.3);
      await player.touch("touchStart", [from]);
      await player.moveFingers([from], [await player.pointOn(name, 0.6)]);
      const reached = await player.answer();
      await player.leaveAndReturn(() => player.touch("touchEnd"));
      assert.deepEqual(await player.answer(), reached);
      await player.press("Undo");
      assert.equal(await player.reading(), "No arrow yet");
      await player.slide("Wind from", 252);
      assert.equal(await player.reading(), "From the west, 252°");
    });
  }
}, ["/icon.svg"]);
