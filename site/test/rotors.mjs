#!/usr/bin/env node
// No rotor's heading reveals the wind. With motion on, every turbine of one size has to look and
// move just like every other, on every hillside and at every stage.
import assert from "node:assert/strict";
import { lookAtWalks } from "./parts/player.mjs";

// Each of the five hillsides gets a wind from each quarter in these.
const walks = [1, 2, 3, 4, 5, 6, 7, 8];

// This runs in the page, and follows each turbine's parts through its first seconds of turning.
function measureTurbines() {
  const moments = [0, 100, 200, 1000, 5000];
  const fromScreen = document.querySelector("#farm").getScreenCTM().inverse();
  return [...document.querySelectorAll("#farm .turbine")].map((turbine) => {
    const [x, y] = turbine.getAttribute("transform").match(/\d+/g).map(Number);
    const animations = turbine.getAnimations({ subtree: true });

    // How the part is turned, stretched and moved, from an upright one at the turbine's foot.
    const pose = (part) => {
      const { a, b, c, d, e, f } = fromScreen.multiply(part.getScreenCTM());
      return [a, b, c, d, e - x, f - y];
    };

    const poses = moments.map((moment) => {
      for (const animation of animations) animation.currentTime = moment;
      return [...turbine.querySelectorAll(".blade, .hub, .tower, .shadow")].flatMap(pose);
    });

    const bladeAngles = moments.slice(0, 3).map((moment) => {
      for (const animation of animations) animation.currentTime = moment;
      const [a, b] = pose(turbine.querySelector(".blade"));
      return (Math.atan2(b, a) * 180) / Math.PI;
    });

    return {
      weight: turbine.querySelector(".machine").getAttribute("class").match(/(\w+)-weight/)[1],
      state: turbine.querySelector(".turning") ? "turning" : turbine.matches(".fogbound") ? "fogbound" : "still",
      markup: turbine.innerHTML,
      playing: animations.map((animation) => [animation.playState, animation.playbackRate]),
      poses: poses.flat(),
      bladeAngles,
    };
  });
}

const stages = ["still", "watching", "aiming", "picking", "revealed"];
const usual = new Map();
for (const { where, found } of await lookAtWalks(walks, measureTurbines, stages)) {
  assert.ok(found.length >= 6, `${where}: turbines are missing`);
  for (const turbine of found) {
    const kind = `${turbine.state} ${turbine.weight}`;
    if (!usual.has(kind)) usual.set(kind, turbine);
    const model = usual.get(kind), unlike = `${where}: a ${kind} turbine is unlike the others`;
    assert.equal(turbine.markup, model.markup, unlike);
    assert.deepEqual(turbine.playing, model.playing, unlike);
    assert.ok(turbine.poses.every((figure, i) => Math.abs(figure - model.poses[i]) < 0.01), unlike);
  }
}

// Rotors that never moved would be alike too. Each starts upright, and turns steadily clockwise.
const lapMs = { light: 900, medium: 1300, heavy: 1800 };
for (const [weight, lap] of Object.entries(lapMs)) {
  for (const state of ["still", "fogbound", "turning"]) {
    const turbine = usual.get(`${state} ${weight}`);
    assert.ok(turbine, `no ${state} ${weight} turbine was seen`);
    const step = state === "turning" ? (360 * 100) / lap : 0;
    const isSteady = turbine.bladeAngles.every((angle, i) => Math.abs(angle - i * step) < 0.01);
    assert.ok(isSteady, `a ${state} ${weight} rotor's angles are ${turbine.bladeAngles}`);
  }
}
