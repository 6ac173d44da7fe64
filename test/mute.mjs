#!/usr/bin/env node
// Listens to what the page sends to the speakers, to check that Mute silences it.
import assert from "node:assert/strict";
import { eventually, inChromium } from "./support/chromium.mjs";
import { addMeters, listen } from "./support/in_page.mjs";

await inChromium(async tab => {
  // This is a gust, its thunder and the bells of a win, which ring for five seconds.
  async function win() {
    await tab.press("Restart", "Blow layer 1 right");
    await tab.waitForWords("Cleared in 1 gust");
  }

  const winAloud = () =>
    eventually("a win is heard", () => win().then(async () => (await tab.run(listen, 300)) > 0.01));

  await tab.runBeforeEachPage(addMeters);
  await tab.resize(400, 560);
  await tab.visit("/?volcano=1");
  await winAloud();

  // The sound's own clock says when what came before Mute has left the meter.
  await tab.press("Mute");
  const now = () => tab.run(() => meters[0].context.currentTime);
  const muted = await now();
  await eventually("the meter has emptied", async () => (await now()) > muted + 0.5);
  assert.equal(await tab.run(listen, 500), 0, "The bells ring on after Mute.");
  await win();
  assert.equal(await tab.run(listen, 500), 0, "A muted win is heard.");
  await tab.press("Unmute");
  await winAloud();

  await tab.press("Mute");
  await tab.visit("/?volcano=1");
  await win();
  assert.equal(await tab.run(listen, 500), 0, "A muted win is heard after a reload.");
});
