#!/usr/bin/env node
// Does each thing that saves, on a phone whose storage is full or blocked. After each, there's one
// warning if a game or a medal is unsaved and otherwise none, and nothing scrolls or is covered.
import assert from "node:assert/strict";
import { inChromium } from "./support/chromium.mjs";
import { blockStorage, countWarnings, fillStorage, findMisfits } from "./support/in_page.mjs";
import { hungaTonga, phoneSizes, walk } from "./support/tours.mjs";

const twoWins = {
  address: "/?volcano=1",
  stops: [
    { press: ["Mute"], words: "Unmute", needsSaving: false },
    { press: ["Blow layer 4 left"], words: "Drag a layer", needsSaving: true },
    { press: ["Undo"], words: "Drag a layer", needsSaving: false },
    { press: ["Blow layer 1 right"], words: "Cleared in 1 gust", needsSaving: true },
    { press: ["Next volcano"], words: "2. Etna", needsSaving: true },
    {
      press: ["Blow layer 2 left", "Blow layer 2 left"],
      words: "Cleared in 2 gusts",
      needsSaving: true,
    },
  ],
};

for (const [width, height] of phoneSizes) {
  for (const storage of ["full", "blocked"]) {
    await inChromium(async tab => {
      if (storage === "blocked") await tab.runBeforeEachPage(blockStorage);
      await tab.resize(width, height);
      for (const { address, stops } of [twoWins, hungaTonga]) {
        await tab.visit(address);
        if (storage === "full") await tab.run(fillStorage);
        await walk(tab, stops, async ({ press, needsSaving }) => {
          const [warnings, misfits] = [await tab.run(countWarnings), await tab.run(findMisfits)];
          const when = `At ${width} by ${height}, with storage ${storage}, after ${press}`;
          assert.equal(warnings, needsSaving ? 1 : 0, `${when}: ${warnings} warnings.`);
          assert.deepEqual(misfits, [], `${when}: ${misfits}.`);
        });
      }
    });
  }
}
