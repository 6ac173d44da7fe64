#!/usr/bin/env node
// On a phone, upright or on its side, nothing scrolls, is cut off or is covered, and a bolt's costs
// can be read.
import assert from "node:assert/strict";
import { eventually, inChromium } from "./support/chromium.mjs";
import { click, findFaults } from "./support/in_page.mjs";

// The numbers that the next frame writes on the canvas.
async function watchWriting() {
  const pens = CanvasRenderingContext2D.prototype, fillText = pens.fillText, written = [];
  await new Promise(requestAnimationFrame);
  pens.fillText = function (text, x, y) {
    written.push({ text, x, y, size: Number(this.font.match(/(\d+)px/)[1]) });
    return fillText.call(this, text, x, y);
  };
  await new Promise(requestAnimationFrame);
  pens.fillText = fillText;
  return written;
}

const shows = words => document.body.textContent.includes(words);

for (const [width, height] of [[844, 390], [390, 800]]) {
  for (const hasTouch of [false, true]) {
    await inChromium(async tab => {
      async function press(...labels) {
        for (const label of labels) {
          await tab.run(click, label);
          await tab.drawFrames();
        }
      }

      async function expectFit(words) {
        await eventually(`the page says "${words}"`, () => tab.run(shows, words));
        assert.deepEqual(await tab.run(findFaults), [], `At ${width} by ${height}, with "${words}".`);
      }

      await tab.send("Emulation.setTouchEmulationEnabled", { enabled: hasTouch });
      await tab.resize(width, height);

      // Stromboli has the longest caption, and Unmute is wider than Mute.
      await tab.visit("/?volcano=1&replay=");
      await press("Mute");
      await expectFit("That replay can't be played.");
      await tab.visit("/?volcano=16");
      await expectFit("Eighteen pockets");
      await press("Blow layer 2 right", "Blow layer 4 left", "Blow layer 4 left");
      await expectFit("Cleared in 3 gusts");
      await press("Replay", "Previous rest");
      await expectFit("Par and the finale are in reach.");
      await press("Next rest", "Previous step");
      await expectFit("Gust 3, bolt 13 of 13: +2 and −2 supply 4, and the path costs 4.");

      const written = await tab.run(watchWriting);
      const costs = written.filter(({ text }) => /^\d$/.test(text));
      assert.equal(costs.map(cost => cost.text).join(" "), "1 3 0 0 0 0 0 0 0");
      for (const cost of costs) {
        assert.ok(cost.size >= 12, "A cost is too small to read.");
        const near = written.filter(it => Math.hypot(it.x - cost.x, it.y - cost.y) < cost.size);
        assert.deepEqual(near, [cost], "A cost is written over another number.");
      }
    });
  }
}
