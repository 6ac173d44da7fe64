#!/usr/bin/env node
// A browser may freeze a page that's left, and thaw it at Back instead of loading it again. Either
// way, the player has to find the game that's kept, at rest and in silence.
import assert from "node:assert/strict";
import { eventually, runScenarios } from "./support/chromium.mjs";
import {
  addMeters, countWarnings, figures, fillStorage, listen, shows,
} from "./support/in_page.mjs";

const redoubt = "/?volcano=7";
const redoubtAgain = "/?volcano=7&again";
const redoubtReplay = "/?volcano=7&replay=3R2R";
const merapi = "/?volcano=8";

// Redoubt's figures at its start, and at rest after layer 1 is blown left.
const atStart = ["0 par 2", "±11", "0 goal 8"];
const afterOneGust = ["1 par 2", "±7", "3 goal 8"];

async function open(tab, address) {
  await tab.runBeforeEachPage(addMeters);
  await tab.resize(400, 560);
  await tab.visit(address);
}

// Goes to another page, presses these buttons there, and goes Back to the one that was frozen.
async function leaveAndReturn(tab, address, ...labels) {
  await tab.run(() => {
    window.isFrozen = true;
    window.onpageshow = () => (window.isFrozen = false);
  });
  await tab.visit(address);
  await tab.press(...labels);
  const { currentIndex, entries } = await tab.send("Page.getNavigationHistory");
  await tab.send("Page.navigateToHistoryEntry", { entryId: entries[currentIndex - 1].id });

  // The question may reach the other page just as it goes.
  const hasThawed = () => tab.run(() => window.isFrozen === false).catch(() => false);
  await eventually("the page has thawed", hasThawed);
  await tab.drawFrames();
}

const waitForSound = tab => eventually("it's heard", async () => (await tab.run(listen, 0)) > 0);
const expectSilence = async tab => assert.equal(await tab.run(listen, 500), 0, "It isn't silent.");
const expectFigures = async (tab, expected) => assert.deepEqual(await tab.run(figures), expected);

await runScenarios({
  async "a page that's frozen during lightning thaws at rest, and in silence"(tab) {
    await open(tab, redoubt);
    await tab.press("Blow layer 1 left");
    await waitForSound(tab);
    await leaveAndReturn(tab, merapi);
    await expectFigures(tab, afterOneGust);
    await expectSilence(tab);
  },

  async "a page that's reloaded during lightning opens at rest, and in silence"(tab) {
    await open(tab, redoubt);
    await tab.press("Blow layer 1 left");
    await tab.visit(redoubt);
    await expectFigures(tab, afterOneGust);
    await expectSilence(tab);
  },

  async "a thawed page has the gust that was blown meanwhile"(tab) {
    await open(tab, redoubt);
    await tab.press("Blow layer 1 left");
    await leaveAndReturn(tab, redoubtAgain, "Blow layer 4 right");
    await expectFigures(tab, ["2 par 2", "±7", "0 goal 8"]);
  },

  async "a thawed page has sound again, and a win there thaws at the start"(tab) {
    await open(tab, redoubt);
    await tab.press("Blow layer 1 left");
    await waitForSound(tab);
    await leaveAndReturn(tab, merapi);
    await tab.press("Restart", "Blow layer 3 right", "Blow layer 2 right");
    await waitForSound(tab);
    await leaveAndReturn(tab, merapi);
    await expectFigures(tab, atStart);
  },

  async "the player's own replay is closed when the page thaws"(tab) {
    await open(tab, redoubt);
    await tab.press("Blow layer 1 left", "Replay");
    await leaveAndReturn(tab, redoubtReplay);
    await expectFigures(tab, afterOneGust);
  },

  async "a link's replay thaws on its start, and not on the viewer's own game"(tab) {
    await open(tab, redoubt);
    await tab.press("Blow layer 1 left");
    await tab.visit(redoubtReplay);
    await tab.press("Next rest");
    await leaveAndReturn(tab, merapi);
    await expectFigures(tab, atStart);
  },

  async "a thawed page no longer says that its link was refused"(tab) {
    const refusal = "That replay can't be played.";
    await open(tab, "/?volcano=7&replay=9L");
    await tab.waitForWords(refusal);
    await leaveAndReturn(tab, merapi);
    assert.equal(await tab.run(shows, refusal), false);
  },

  // A frozen page hears nothing of what's saved meanwhile.
  async "a frozen page's unsaved game gives way to a later Restart"(tab) {
    await open(tab, "/?volcano=2");
    await tab.run(fillStorage);
    await tab.press("Blow layer 1 left");
    await eventually("the gust is said to be unsaved", () => tab.run(countWarnings));
    await tab.run(() => localStorage.removeItem("filler"));
    await leaveAndReturn(tab, "/?volcano=2&again", "Blow layer 3 left", "Restart");
    await expectFigures(tab, ["0 par 2", "±2", "0 goal 1"]);
    assert.equal(await tab.run(countWarnings), 0, "It still warns of the older game.");
  },
});
