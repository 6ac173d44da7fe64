#!/usr/bin/env node
// The page keeps scenery that it has painted once. Whatever happens to the browser, the picture has
// to end up the same as one that was painted afresh for that game and that window.
import { eventually, runScenarios } from "./support/chromium.mjs";

const picture = tab => tab.run(() => document.querySelector("canvas").toDataURL());

// This wipes every canvas and resets its pen, as a driver's crash would. `around` is given the crash
// to run, so that it can do something just before or after.
async function resetGraphics(tab, around = crash => crash()) {
  await tab.run(() => {
    window.isRestored = false;
    document.querySelector("canvas").oncontextrestored = () => (window.isRestored = true);
  });
  await around(() => tab.sendToBrowser("Browser.crashGpuProcess"));
  await eventually("the canvas is restored", () => tab.run(() => window.isRestored));
}

async function whileHidden(tab, steps) {
  const { targetId } = await tab.sendToBrowser("Target.createTarget", { url: "about:blank" });
  await eventually("the tab is hidden", () => tab.run(() => document.hidden));
  await steps();
  await tab.sendToBrowser("Target.closeTarget", { targetId });
  await tab.send("Page.bringToFront");
}

const usualWindow = [400, 560, 2];

async function resizeAndReturn(tab, ...size) {
  await tab.resize(...size);
  await tab.resize(...usualWindow);
}

const survives = upset => async tab => {
  // With reduced motion, every frame is the same.
  const features = [{ name: "prefers-reduced-motion", value: "reduce" }];
  await tab.send("Emulation.setEmulatedMedia", { features });
  await tab.resize(...usualWindow);
  await tab.visit("/?volcano=6");
  const fresh = await picture(tab);
  await upset(tab);
  await tab.drawFrames();
  await eventually("the picture is back", async () => (await picture(tab)) === fresh);
};

await runScenarios({
  "a reset": survives(tab => resetGraphics(tab)),
  "two resets": survives(tab =>
    resetGraphics(tab).then(tab.drawFrames).then(() => resetGraphics(tab))),
  "a reset in the background": survives(tab => resetGraphics(tab, crash => whileHidden(tab, crash))),
  "a resize during a reset": survives(tab =>
    resetGraphics(tab, crash => crash().then(() => resizeAndReturn(tab, 720, 540, 2)))),
  "another size": survives(tab => resizeAndReturn(tab, 720, 540, 2)),
  "another pixel ratio": survives(tab => resizeAndReturn(tab, 400, 560, 1)),
});
