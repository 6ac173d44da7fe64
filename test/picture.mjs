#!/usr/bin/env node
// A browser wipes every canvas when its graphics are reset, and the page has to paint them again.
import { eventually, inChromium } from "./support/chromium.mjs";

const picture = tab => tab.run(() => document.querySelector("canvas").toDataURL());

async function resetGraphics(tab) {
  await tab.run(() => {
    window.isRestored = false;
    document.querySelector("canvas").oncontextrestored = () => (window.isRestored = true);
  });
  await tab.sendToBrowser("Browser.crashGpuProcess");
  await eventually("the canvas is restored", () => tab.run(() => window.isRestored));
}

await inChromium(async tab => {
  // With reduced motion, every frame is the same.
  const features = [{ name: "prefers-reduced-motion", value: "reduce" }];
  await tab.send("Emulation.setEmulatedMedia", { features });
  await tab.resize(400, 560, 2);
  await tab.visit("/?volcano=6");
  const before = await picture(tab);
  await resetGraphics(tab);
  await eventually("the picture is as it was", async () => (await picture(tab)) === before);
});
