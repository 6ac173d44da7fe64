#!/usr/bin/env node
// Does each thing that saves, on a phone whose storage is full or blocked. After each, there's one
// warning if a game or a medal is unsaved and otherwise none, and nothing scrolls or is covered.
import assert from "node:assert/strict";
import { eventually, inChromium } from "./support/chromium.mjs";
import { blockStorage, click, fillStorage, findFaults } from "./support/in_page.mjs";

const shows = words => document.body.textContent.includes(words);
const countWarnings = () => document.body.innerText.split("couldn't be saved").length - 1;

// Each step has the buttons to press, words that then show, and how many warnings there should be.
const tours = {
  "/?volcano=1": [
    [["Mute"], "Unmute", 0],
    [["Blow layer 4 left"], "Drag a layer", 1],
    [["Undo"], "Drag a layer", 0],
    [["Blow layer 1 right"], "Cleared in 1 gust", 1],
    [["Next volcano"], "2. Etna", 1],
    [["Blow layer 2 left", "Blow layer 2 left"], "Cleared in 2 gusts", 1],
  ],
  // This is the tallest plume, and has the longest captions in a replay.
  "/?volcano=16": [
    [["Blow layer 2 right"], "Eighteen pockets", 1],
    [["Restart"], "Eighteen pockets", 0],
    [["Undo", "Blow layer 4 left", "Blow layer 4 left"], "Cleared in 3 gusts", 1],
    [["Replay", "Previous rest"], "Par and the finale are in reach.", 1],
    [["Next rest", "Previous step"], "Gust 3, bolt 13 of 13", 1],
  ],
};

async function takeTours(width, height, storage) {
  await inChromium(async tab => {
    if (storage === "blocked") {
      await tab.send("Page.addScriptToEvaluateOnNewDocument", { source: `(${blockStorage})()` });
    }

    await tab.resize(width, height);
    for (const [address, steps] of Object.entries(tours)) {
      await tab.visit(address);
      if (storage === "full") await tab.run(fillStorage);
      for (const [labels, words, warnings] of steps) {
        for (const label of labels) await tab.run(click, label);
        await tab.drawFrames();
        await eventually(`the page says "${words}"`, () => tab.run(shows, words));
        const found = { warnings: await tab.run(countWarnings), faults: await tab.run(findFaults) };
        const when = `At ${width} by ${height}, with storage ${storage}, after ${labels}`;
        assert.deepEqual(found, { warnings, faults: [] }, `${when}: ${JSON.stringify(found)}`);
      }
    }
  });
}

for (const [width, height] of [[390, 800], [844, 390]]) {
  for (const storage of ["full", "blocked"]) await takeTours(width, height, storage);
}
