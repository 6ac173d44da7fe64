#!/usr/bin/env node
// A swipe is timed by when the finger was lifted, even if a busy page hears of that much later.
import assert from "node:assert/strict";
import { eventually, inChromium } from "./support/chromium.mjs";
import { figures } from "./support/in_page.mjs";

// Where the top layer is, and the width of a cell.
function measure() {
  const arrow = document.querySelector(".arrow"), box = arrow.getBoundingClientRect();
  return { x: box.right, y: box.top + box.height / 2, pitch: parseFloat(arrow.style.fontSize) };
}

for (const [seconds, expected] of [[0.1, 1], [0.31, 3]]) {
  await inChromium(async tab => {
    await tab.send("Emulation.setTouchEmulationEnabled", { enabled: true });
    await tab.resize(390, 800);
    await tab.visit("/?volcano=2");
    const { x, y, pitch } = await tab.run(measure);
    const start = Date.now() / 1000;
    const touch = (type, after, ...touchPoints) =>
      tab.send("Input.dispatchTouchEvent", { type, touchPoints, timestamp: start + after });

    await touch("touchStart", 0, { x: x + pitch, y });
    await touch("touchMove", 0.05, { x: x + 4 * pitch, y });
    await tab.waitForWords("3 gusts. Let go");
    await touch("touchEnd", seconds);
    const gusts = async () => parseInt((await tab.run(figures))[0]);
    await eventually("the layer is blown", gusts);
    assert.equal(await gusts(), expected, `Lifted after ${seconds} s.`);
  });
}
