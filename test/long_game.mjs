#!/usr/bin/env node
// A game has no limit on its length. This one is longer than an undo history would remember.
import assert from "node:assert/strict";
import { inChromium } from "./support/chromium.mjs";
import { click, figures } from "./support/in_page.mjs";

const gusts = 1500;

const description = () => document.querySelector("canvas").ariaLabel;

await inChromium(async tab => {
  const look = async () => [...(await tab.run(figures)), await tab.run(description)];

  async function clickMany(label, count) {
    await tab.run(`async (label, count) => {
      for (let i = 0; i < count; i++) await (${click})(label);
    }`, label, count);
  }

  await tab.resize(400, 560);
  await tab.visit("/?volcano=1");
  const start = await look();
  await tab.press("Mute");
  await clickMany("Blow layer 4 left", gusts);
  await tab.drawFrames();
  const left = await look();
  assert.equal(left[0], `${gusts} par 1`);
  await tab.visit("/?volcano=1");
  assert.deepEqual(await look(), left);
  await clickMany("Undo", gusts);
  await tab.drawFrames();
  assert.deepEqual(await look(), start);
});
