#!/usr/bin/env node
// On a phone, upright or on its side, nothing scrolls, is cut off or is covered, and a bolt's costs
// can be read.
import assert from "node:assert/strict";
import { inChromium } from "./support/chromium.mjs";
import { findMisfits } from "./support/in_page.mjs";
import { hungaTonga, phoneSizes, walk } from "./support/tours.mjs";

// Stromboli has the longest caption, and Unmute is wider than Mute.
const refusedLink = {
  address: "/?volcano=1&replay=",
  stops: [{ press: ["Mute"], words: "That replay can't be played." }],
};

// The numbers that the next frame writes on the canvas.
async function watchWriting() {
  const pens = CanvasRenderingContext2D.prototype, fillText = pens.fillText, written = [];
  await new Promise(requestAnimationFrame);
  pens.fillText = function (text, x, y) {
    written.push({ text, x, y, size: Number(this.font.match(/(\d+)px/)[1]) });
    return fillText.call(this, text, x, y);
  };
  await new Promise(requestAnimationFrame);
  pens.fillText = fillText;
  return written;
}

async function expectLegibleCosts(tab, expected) {
  const written = await tab.run(watchWriting);
  const costs = written.filter(({ text }) => /^\d$/.test(text));
  assert.equal(costs.map(cost => cost.text).join(" "), expected);
  for (const cost of costs) {
    assert.ok(cost.size >= 12, "A cost is too small to read.");
    const near = written.filter(it => Math.hypot(it.x - cost.x, it.y - cost.y) < cost.size);
    assert.deepEqual(near, [cost], "A cost is written over another number.");
  }
}

for (const [width, height] of phoneSizes) {
  for (const hasTouch of [false, true]) {
    await inChromium(async tab => {
      await tab.send("Emulation.setTouchEmulationEnabled", { enabled: hasTouch });
      await tab.resize(width, height);
      for (const { address, stops } of [refusedLink, hungaTonga]) {
        await tab.visit(address);
        await walk(tab, stops, async ({ words }) => {
          const when = `At ${width} by ${height}, with "${words}".`;
          assert.deepEqual(await tab.run(findMisfits), [], when);
        });
      }

      await expectLegibleCosts(tab, "1 3 0 0 0 0 0 0 0");
    });
  }
}
