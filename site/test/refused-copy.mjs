#!/usr/bin/env node
// If the browser won't copy a challenge, its link stays on show. A page test's browser always copies.
import assert from "node:assert/strict";
import { setTimeout as sleep } from "node:timers/promises";
import { desktop, withPlayers } from "./parts/player.mjs";

// This runs in the page.
function refuseToCopy() {
  navigator.clipboard.writeText = navigator.clipboard.write = () => Promise.reject(new DOMException("", "NotAllowedError"));
  document.execCommand = () => false;
}

await withPlayers((play) => play("a browser that refuses to copy", desktop, async (player) => {
  await player.reach("summary");
  await player.tab.run(refuseToCopy);
  await player.press("Challenge a friend");
  for (const pauseMs of [1000, 12_000]) {
    await sleep(pauseMs);
    const shown = await player.tab.run(() => document.body.innerText);
    assert.match(shown, /This browser wouldn't copy\. The link is http\S+\/\?walk=7$/m);
  }
}));
