#!/usr/bin/env node
// A browser may freeze a page that's left, and thaw it at Back instead of loading it again. Either
// way, the player has to find the game that's kept, at rest and in silence.
import assert from "node:assert/strict";
import { eventually, inChromium } from "./support/chromium.mjs";
import { addMeters, click, countWarnings, figures, fillStorage, listen } from "./support/in_page.mjs";

await inChromium(async tab => {
  async function goBackToFrozenPage() {
    const { currentIndex, entries } = await tab.send("Page.getNavigationHistory");
    await tab.send("Page.navigateToHistoryEntry", { entryId: entries[currentIndex - 1].id });

    // The question may reach the other page just as it goes.
    const hasThawed = () => tab.run(() => window.isFrozen === false).catch(() => false);
    await eventually("the page has thawed", hasThawed);
    await tab.drawFrames();
  }

  async function leaveFor(address) {
    await tab.run(() => {
      window.isFrozen = true;
      window.onpageshow = () => (window.isFrozen = false);
    });
    await tab.visit(address);
  }

  await tab.send("Page.addScriptToEvaluateOnNewDocument", { source: `(${addMeters})()` });
  await tab.resize(400, 560);
  await tab.visit("/?volcano=7");
  await tab.run(click, "Blow layer 1 left");
  await eventually("the gust is heard", async () => (await tab.run(listen, 0)) > 0);
  await leaveFor("/?volcano=8");
  await goBackToFrozenPage();
  assert.deepEqual(await tab.run(figures), ["1 par 2", "±7", "3 goal 8"], "It isn't at rest.");
  assert.equal(await tab.run(listen, 500), 0, "The lightning is still heard.");

  await leaveFor("/?volcano=7&again");
  await tab.run(click, "Blow layer 4 right");
  await goBackToFrozenPage();
  assert.deepEqual(await tab.run(figures), ["2 par 2", "±7", "0 goal 8"], "A later gust is lost.");

  await tab.run(click, "Restart");
  for (const layer of [3, 2]) await tab.run(click, `Blow layer ${layer} right`);
  await eventually("sound has come back", async () => (await tab.run(listen, 0)) > 0);
  await leaveFor("/?volcano=8");
  await goBackToFrozenPage();
  assert.deepEqual(await tab.run(figures), ["0 par 2", "±11", "0 goal 8"], "It's still cleared.");

  await tab.run(click, "Blow layer 1 left");
  await tab.visit("/?volcano=7");
  assert.deepEqual(await tab.run(figures), ["1 par 2", "±7", "3 goal 8"], "It isn't at rest.");
  assert.equal(await tab.run(listen, 500), 0, "A reload is heard.");

  await tab.run(click, "Replay");
  await leaveFor("/?volcano=7&replay=3R2R");
  await goBackToFrozenPage();
  assert.deepEqual(await tab.run(figures), ["1 par 2", "±7", "3 goal 8"], "Its replay is open.");

  await tab.visit("/?volcano=7&replay=3R2R");
  await tab.run(click, "Next rest");
  await leaveFor("/?volcano=8");
  await goBackToFrozenPage();
  assert.deepEqual(await tab.run(figures), ["0 par 2", "±11", "0 goal 8"], "It's past its start.");

  // A frozen page hears nothing of what's saved meanwhile, and still has to give way to it.
  await tab.visit("/?volcano=2");
  await tab.run(fillStorage);
  await tab.run(click, "Blow layer 1 left");
  await eventually("the gust is said to be unsaved", () => tab.run(countWarnings));
  await tab.run(() => localStorage.removeItem("filler"));
  await leaveFor("/?volcano=2&again");
  for (const label of ["Blow layer 3 left", "Restart"]) await tab.run(click, label);
  await goBackToFrozenPage();
  assert.equal((await tab.run(figures))[0], "0 par 2", "An older game outlives a Restart.");
  assert.equal(await tab.run(countWarnings), 0, "It still warns of the older game.");
});
