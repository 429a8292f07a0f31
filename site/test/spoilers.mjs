#!/usr/bin/env node
// Until the answer is in, the page may show the turbines and their starts, and nothing else that
// depends on the farm. This takes those parts out of the markup, and what's left has to be the same
// in every walk. What the turbines' places give away is measured in src/rules/hints.tests.
import assert from "node:assert/strict";
import { lookAtWalks } from "./parts/player.mjs";

const walks = [1, 2, 3, 4, 5, 6, 7, 8];

// This runs in the page. It gives each part's markup, under a name made of all that may affect it.
function takeApart() {
  const page = document.querySelector(".game").cloneNode(true), parts = [];
  const all = (selector) => [...page.querySelectorAll(selector)];
  const weightOf = (part) => part.outerHTML.match(/(\w+)-weight/)[1];
  const placeOf = (part) => part.getAttribute("transform").match(/\d+/g).map(Number);
  const takeOut = (selector, nameOf) => {
    for (const part of all(selector)) {
      const name = `${selector} ${nameOf(part)}`;
      part.removeAttribute("transform");
      parts.push({ name, markup: part.outerHTML });
      part.remove();
    }
  };

  // The map slides over the hill, and the skyline that clips it slides back by as much.
  const map = page.querySelector("#farm"), skyline = page.querySelector("#hill path");
  const [left, top, ...size] = map.getAttribute("viewBox").split(" ").map(Number);
  map.setAttribute("viewBox", size.join(" "));
  if (skyline.getAttribute("transform") === `translate(${left} ${top + 120})`) skyline.removeAttribute("transform");
  const onHill = (part) => [placeOf(part)[0] - left, placeOf(part)[1] - top - 120];
  const halfway = (places) => [0, 1].map((axis) => {
    const values = places.map((place) => place[axis]);
    return Math.floor((Math.min(...values) + Math.max(...values)) / 2);
  });

  const center = halfway(all("#farm .turbine").map(onHill));

  // An arrow that's made with the slider lies at the same place on every farm.
  for (const sketch of all(".sketch")) {
    const [x, y] = halfway(all("#farm > .turbine").map(placeOf)), [headX, headY, bearing] = placeOf(sketch);
    sketch.setAttribute("transform", `translate(${headX - x} ${headY - y}) rotate(${bearing})`);
  }

  // The fog is cleared round the turbines in view, and nowhere else.
  const clearings = all("#foggy circle").map((it) => [+it.getAttribute("cx"), +it.getAttribute("cy") + 20]);
  const inView = all("#farm > .turbine").map(onHill);
  for (const part of all("#foggy circle")) part.remove();

  // These have the points from earlier hillsides.
  for (const part of all(".progress, .total")) part.remove();

  // The slider ends just after the last start in view, which is where the clock stops.
  const slider = page.querySelector("[aria-label='Time']");
  slider.removeAttribute("max");

  // These have the starts, once they've been watched.
  if (!slider.disabled) {
    slider.removeAttribute("aria-valuetext");
    for (const part of all(".clock, .count, .mark:not(.lettered), .seen-label")) part.remove();
  }

  takeOut(".seen-label", weightOf);
  takeOut(".hidden-label", (label) => `${label.querySelector(".letter").textContent} ${weightOf(label)}`);
  takeOut(".looming .turbine", weightOf);
  takeOut(".turbine", (turbine) => `${weightOf(turbine)} ${turbine.querySelector(".turning") !== null}`);
  takeOut(".choices button", (button) => button.textContent.match(/[A-D]\+\d\.\d/)[0]);
  return { parts, rest: page.outerHTML, clearings: clearings.sort(), inView: inView.sort(), center };
}

const usual = new Map();
function expectUsual(name, markup, where) {
  if (!usual.has(name)) usual.set(name, markup);
  const lines = (text) => text.replaceAll("><", ">\n<");
  assert.deepEqual({ where, name, markup: lines(markup) }, { where, name, markup: lines(usual.get(name)) });
}

const looks = await lookAtWalks(walks, takeApart, ["still", "watching", "aiming", "picking"]);
assert.equal(looks.length, walks.length * 5 * 4);
for (const { where, hillside, stage, found } of looks) {
  assert.ok(found.inView.length >= 6, `${where}: turbines are missing`);
  assert.deepEqual(found.clearings, found.inView, `${where}: the fog is cleared elsewhere`);
  assert.deepEqual(found.center, [550, 378], `${where}: the turbines on show aren't centered`);
  const isHidden = ({ name }) => name.startsWith(".hidden-label") || name.startsWith(".looming");
  assert.equal(found.parts.some(isHidden), stage === "picking", `${where}: the hidden turbines`);
  const turning = found.parts.filter(({ name }) => /^\.turbine .* true$/.test(name)).length;
  if (stage !== "watching") assert.equal(turning, stage === "still" ? 0 : found.inView.length, where);
  for (const { name, markup } of found.parts) expectUsual(name, markup, where);
  expectUsual(`the rest of hillside ${hillside}, ${stage}`, found.rest, where);
}
