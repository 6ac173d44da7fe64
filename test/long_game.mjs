#!/usr/bin/env node
// A game has no limit on its length. This one is longer than an undo history would remember.
import assert from "node:assert/strict";
import { inChromium } from "./support/chromium.mjs";
import { click } from "./support/in_page.mjs";

const gusts = 1500;

const look = () =>
  document.querySelector(".figures").textContent + document.querySelector("canvas").ariaLabel;

await inChromium(async tab => {
  async function clickMany(label, count) {
    await tab.run(`async (label, count) => {
      for (let i = 0; i < count; i++) await (${click})(label);
    }`, label, count);
  }

  await tab.resize(400, 560);
  await tab.visit("/?volcano=1");
  const start = await tab.run(look);
  await tab.run(click, "Mute");
  await clickMany("Blow layer 4 left", gusts);
  await tab.drawFrames();
  const left = await tab.run(look);
  assert.ok(left.startsWith(`Gusts${gusts} par`), left);
  await tab.visit("/?volcano=1");
  assert.equal(await tab.run(look), left);
  await clickMany("Undo", gusts);
  await tab.drawFrames();
  assert.equal(await tab.run(look), start);
});
