#!/usr/bin/env node
// Every picture comes back by itself, as it was, after the browser's graphics restart.
import assert from "node:assert/strict";
import { setTimeout as sleep } from "node:timers/promises";
import { becomesTrue, withGame } from "./support/chromium.mjs";

// Only a canvas on the GPU is lost, so these provide one that's drawn in software.
const flags = [
  "--enable-gpu", "--use-angle=swiftshader", "--enable-unsafe-swiftshader", "--ignore-gpu-blocklist",
  "--enable-gpu-rasterization", "--disable-gpu-process-crash-limit",
];

function pictures(tab) {
  return tab.run(() => [...document.querySelectorAll("canvas")].map(canvas => {
    const pixels = canvas.toDataURL();
    return { name: canvas.ariaLabel, pixels, isBlank: pixels === canvas.cloneNode().toDataURL() };
  }));
}

async function changedSince(tab, before) {
  const now = await pictures(tab);
  return now.filter((picture, at) => picture.pixels !== before[at]?.pixels).map(({ name }) => name);
}

async function picturesAtRest(tab) {
  for (;;) {
    const before = await pictures(tab);
    await sleep(500);

    // A busy machine may have drawn no frame in that time.
    for (let frame = 0; frame < 4; frame++) await tab.run(() => new Promise(requestAnimationFrame));
    if ((await changedSince(tab, before)).length === 0) return before;
  }
}

async function restartGraphics(tab) {
  await tab.run(() => {
    window.unrestored = new Set(document.querySelectorAll("canvas"));
    for (const canvas of unrestored) {
      canvas.addEventListener("contextrestored", () => unrestored.delete(canvas), { once: true });
    }
  });
  await tab.sendToBrowser("Browser.crashGpuProcess");
  assert(await becomesTrue(() => tab.run(() => unrestored.size === 0)), "Nothing was restored");
}

async function expectBack(tab, screen, pictureCount) {
  const before = await picturesAtRest(tab);
  assert.equal(before.filter(picture => !picture.isBlank).length, pictureCount, screen);
  await restartGraphics(tab);
  const isBack = await becomesTrue(async () => (await changedSince(tab, before)).length === 0);
  assert(isBack, `${screen}: these didn't come back: ${(await changedSince(tab, before)).join("; ")}`);
}

await withGame(flags, async tab => {
  // Each frame is slow on this GPU, and with reduced motion the halves come to rest at once.
  await tab.setMedia({ "prefers-reduced-motion": "reduce" });
  await tab.press("Hexagon, 0 hearts");
  await tab.aim(55, 45, 0);
  await expectBack(tab, "A preview", 3);
  await tab.press("Cut");
  await expectBack(tab, "A served slice", 3);

  await tab.press("Banquet");
  await expectBack(tab, "By eye", 2);
  for (const button of ["Cut", "Try again"]) await tab.press(button);
  await expectBack(tab, "Last try", 3);
  const words = await tab.run(() => document.body.textContent);
  assert(words.includes("11 puddings left") && words.includes("Last try"));

  for (const button of [...Array(5).fill("Move on"), "Finish"]) {
    await tab.press(button);
    await tab.press("Leave it");
  }
  await expectBack(tab, "The closing card", 8);
});
