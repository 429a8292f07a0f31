#!/usr/bin/env node
// Two fingers on the hill zoom the page, and are no move.
import assert from "node:assert/strict";
import { phone, withPlayers } from "./parts/player.mjs";

const screen = phone(390, 664), middle = [195, 210];
const spread = (player) => player.pinch(middle, 60, 340);
const pinchOut = (player) => player.pinch(middle, 380, 40);

// Ways to put two fingers on the hill. The first comes down on a hidden turbine, if one shows.
const twoFingers = {
  "spread": (player, [x, y]) => player.swipe([[x, y], [195, 210]], [[x, y], [390 - x, 420 - y]]),
  async "spread after the first has drawn"(player, first) {
    await player.touch("touchStart", [first]);
    await player.moveFingers([first], [[170, 210]]);
    await player.touch("touchStart", [[170, 210], [220, 210]]);
    await player.moveFingers([[170, 210], [220, 210]], [[30, 210], [360, 210]]);
    await player.touch("touchEnd");
  },
  async "spread after the first has drawn, with the second on the panel"(player, first) {
    await player.touch("touchStart", [first]);
    await player.moveFingers([first], [[170, 330]]);
    await player.touch("touchStart", [[170, 330], [170, 440]]);
    await player.moveFingers([[170, 330], [170, 440]], [[170, 100], [170, 600]]);
    await player.touch("touchEnd");
  },
  async "tap"(player, first) {
    await player.touch("touchStart", [first]);
    await player.touch("touchStart", [first, middle]);
    await player.touch("touchEnd");
  },
  async "one goes on after the other has lifted"(player, first) {
    await player.touch("touchStart", [first]);
    await player.touch("touchStart", [first, middle]);
    await player.touch("touchEnd", [null, middle]);
    await player.moveFingers([first], [middle]);
    await player.touch("touchEnd");
  },
  async "one lifts and taps again"(player, first) {
    await player.touch("touchStart", [first]);
    await player.touch("touchStart", [first, middle]);
    await player.touch("touchEnd", [first]);
    await player.touch("touchStart", [first, middle]);
    await player.touch("touchEnd", [first]);
    await player.touch("touchEnd");
  },
};

await withPlayers(async (play) => {
  await play("a player who zooms in during the gust can zoom out after it", screen, async (player) => {
    await player.press("Let the wind come");
    await spread(player);
    assert.ok((await player.zoom()) > 2.5);
    assert.equal(await player.reading(), "No arrow yet");
    await pinchOut(player);
    assert.equal(await player.zoom(), 1);
    assert.equal(await player.reading(), "No arrow yet");
    assert.equal(await player.canUndo(), false);

    await player.slide("Wind from", 252);
    await spread(player);
    assert.ok((await player.zoom()) > 2.5);
    assert.equal(await player.reading(), "From the west, 252°");
    await player.swipe([[195, 400]], [[195, 150]]);
    assert.equal(await player.reading(), "From the south, 180°");
    await pinchOut(player);
    assert.equal(await player.zoom(), 1);
    for (const expected of ["From the west, 252°", "No arrow yet"]) {
      await player.press("Undo");
      assert.equal(await player.reading(), expected);
    }
  });

  for (const stage of ["still", "aiming", "picking", "revealed", "summary"]) {
    const isAnswering = stage === "aiming" || stage === "picking";
    for (const [way, use] of Object.entries(twoFingers).slice(0, isAnswering ? undefined : 1)) {
      await play(`${stage}, two fingers: ${way}`, screen, async (player) => {
        await player.reach(stage);
        const answer = await player.answer();
        await use(player, stage === "picking" ? await player.pointOn(".badge") : [70, 300]);
        assert.equal((await player.zoom()) > 1.2, way.startsWith("spread"), "the zoom is wrong");
        assert.deepEqual(await player.answer(), answer);
        for (let pinches = 0; pinches < 2 && (await player.zoom()) > 1; pinches++) await pinchOut(player);
        assert.equal(await player.zoom(), 1);
        assert.deepEqual(await player.answer(), answer);
        if (!isAnswering) return;

        // One move was made on the way to this stage.
        await player.press("Undo");
        assert.equal(await player.canUndo(), false);
      });
    }
  }

  await play("zoomed in, one finger picks and slides the edge", screen, async (player) => {
    await player.skipGust();
    await player.slide("Wind from", 252);
    await player.press("Lock in the arrow");
    await player.pinch([250, 280], 60, 240);
    assert.ok((await player.zoom()) > 1.5);

    // C is the last of the hidden turbines, and its foot is at (944, 501).
    const foot = await player.pointOn(".looming > :last-child .badge");
    await player.tap(foot);
    assert.equal(await player.picked(), "C");
    await player.swipe([[60, 200]], [foot]);
    assert.ok((await player.answer()).includes("translate(944 501) rotate(252)"));
  });
});
