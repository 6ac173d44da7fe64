#!/usr/bin/env node
// In a window of any size, the whole picture and every button can be scrolled to. A page test has
// no scroll bars, which take some of the width.
import assert from "node:assert/strict";
import { inChromium } from "./support/chromium.mjs";

// What can't be scrolled to. This runs in the page, and scrolls only the window, as a person would.
function findUnreachable() {
  const page = document.documentElement;
  const faults = [];
  if (page.clientWidth >= 300 && page.scrollWidth > page.clientWidth) {
    faults.push("it scrolls sideways for no reason");
  }

  function showsAt(element, across, down) {
    const spot = () => {
      const box = element.getBoundingClientRect();
      return [box.left + 2 + across * (box.width - 4), box.top + 2 + down * (box.height - 4)];
    };
    scrollBy(spot()[0] - page.clientWidth / 2, spot()[1] - page.clientHeight / 2);
    return document.elementsFromPoint(...spot()).includes(element);
  }

  // A replay hides the arrows.
  for (const element of document.querySelectorAll("canvas, button:not(.arrow:disabled)")) {
    const edges = [[0, 0.5], [1, 0.5], [0.5, 0], [0.5, 1]];
    if (!edges.every(edge => showsAt(element, ...edge))) {
      faults.push(`${element.matches("canvas") ? "the picture" : "a button"} is cut off`);
    }
  }

  return [...new Set(faults)];
}

await inChromium(async tab => {
  const faults = [];

  // These have the fewest layers and the most, and the last is a replay. The sizes both grow and
  // shrink, and lie on each side of the layout's limits.
  for (const volcano of ["2", "14", "14&replay=5L"]) {
    await tab.visit(`/?volcano=${volcano}`);
    for (const width of [400, 200, 700, 299, 1280, 300, 699, 314, 280, 315, 639, 640]) {
      for (const height of [256, 340, 800, 519, 520]) {
        await tab.resize(width, height);
        for (const fault of await tab.run(findUnreachable)) {
          faults.push(`volcano ${volcano} at ${width} by ${height}: ${fault}`);
        }
      }
    }
  }

  assert.deepEqual(faults, []);
});
