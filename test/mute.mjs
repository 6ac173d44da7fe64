#!/usr/bin/env node
// Listens to what the page sends to the speakers, to check that Mute silences it.
import assert from "node:assert/strict";
import { eventually, inChromium } from "./support/chromium.mjs";

// This runs before the page does, and puts a meter beside whatever is connected to the speakers.
function addMeters() {
  const connect = AudioNode.prototype.connect;
  window.meters = [];
  AudioNode.prototype.connect = function (target, ...rest) {
    if (target instanceof AudioDestinationNode) {
      meters.push(connect.call(this, new AnalyserNode(this.context, { fftSize: 8192 })));
    }

    return connect.call(this, target, ...rest);
  };
}

// The loudest sample that's heard in this long.
async function listen(milliseconds) {
  const samples = new Float32Array(8192), end = performance.now() + milliseconds;
  let loudest = 0;
  do {
    for (const meter of meters) {
      meter.getFloatTimeDomainData(samples);
      loudest = Math.max(loudest, ...samples.map(Math.abs));
    }

    await new Promise(resolve => setTimeout(resolve, 20));
  } while (performance.now() < end);
  return loudest;
}

function click(label) {
  const buttons = [...document.querySelectorAll("button")];
  buttons.find(button => (button.ariaLabel ?? button.textContent.trim()) === label).click();
}

await inChromium(async tab => {
  // This is a gust, its thunder and the bells of a win, which ring for five seconds.
  async function win() {
    await tab.run(click, "Restart");
    await tab.run(click, "Blow layer 1 right");
    await eventually("the game is won", () => tab.run(() => !!document.querySelector(".result")));
  }

  const winAloud = () =>
    eventually("a win is heard", () => win().then(async () => (await tab.run(listen, 300)) > 0.01));

  await tab.send("Page.addScriptToEvaluateOnNewDocument", { source: `(${addMeters})()` });
  await tab.resize(400, 560);
  await tab.visit("/?volcano=1");
  await winAloud();

  // The sound's own clock says when what came before Mute has left the meter.
  await tab.run(click, "Mute");
  const now = () => tab.run(() => meters[0].context.currentTime);
  const muted = await now();
  await eventually("the meter has emptied", async () => (await now()) > muted + 0.5);
  assert.equal(await tab.run(listen, 500), 0, "The bells ring on after Mute.");
  await win();
  assert.equal(await tab.run(listen, 500), 0, "A muted win is heard.");
  await tab.run(click, "Unmute");
  await winAloud();

  await tab.run(click, "Mute");
  await tab.visit("/?volcano=1");
  await win();
  assert.equal(await tab.run(listen, 500), 0, "A muted win is heard after a reload.");
});
