#!/usr/bin/env node
// In a high-contrast theme, light or dark, the buttons' words and icons are plain to see.
import assert from "node:assert/strict";
import { withGame } from "./support/chromium.mjs";

// This is WCAG's ratio for small text.
const leastContrast = 4.5;

// Runs in the page. For each word and icon in the matching buttons, it gives the contrast between
// the lightest and darkest pixels that the screenshot has there.
async function measure(selector, png) {
  const image = await createImageBitmap(new Blob([Uint8Array.from(atob(png), c => c.charCodeAt(0))]));
  const pen = new OffscreenCanvas(image.width, image.height).getContext("2d");
  pen.drawImage(image, 0, 0);
  const linear = byte => (byte <= 10 ? byte / 255 / 12.92 : ((byte / 255 + 0.055) / 1.055) ** 2.4);

  function contrastIn({ x, y, width, height }) {
    const { data } = pen.getImageData(...[x, y, width, height].map(n => n * devicePixelRatio));
    let [darkest, lightest] = [1, 0];
    for (let at = 0; at < data.length; at += 4) {
      const light = 0.2126 * linear(data[at]) + 0.7152 * linear(data[at + 1]) + 0.0722 * linear(data[at + 2]);
      [darkest, lightest] = [Math.min(darkest, light), Math.max(lightest, light)];
    }
    return (lightest + 0.05) / (darkest + 0.05);
  }

  // Hearts that haven't been earned are meant to be faint.
  function boxesIn(node) {
    if (node.classList?.contains("hearts")) return [];
    if (node instanceof HTMLElement) return [...node.childNodes].flatMap(boxesIn);
    const range = new Range();
    range.selectNode(node);
    return [range.getBoundingClientRect()].filter(box => box.width > 0);
  }

  return [...document.querySelectorAll(selector)]
    .filter(button => button.checkVisibility({ visibilityProperty: true }))
    .flatMap(button => boxesIn(button).map(box => [button.ariaLabel ?? button.textContent, contrastIn(box)]));
}

function boxOf(tab, selector) {
  return tab.run(selector => document.querySelector(selector).getBoundingClientRect().toJSON(), selector);
}

async function screenshot(tab, clip) {
  await tab.run(async () => {
    await new Promise(requestAnimationFrame);
    await Promise.allSettled(document.getAnimations().map(animation => animation.finished));
  });
  return (await tab.send("Page.captureScreenshot", { clip, optimizeForSpeed: true })).data;
}

async function expectPlain(tab, screen, selector) {
  const marks = await tab.run(measure, selector, await screenshot(tab));
  assert(marks.length > 0, `${screen}: nothing matches ${selector}`);
  for (const [name, contrast] of marks.filter(([, contrast]) => contrast < leastContrast)) {
    console.error(`${screen}: "${name}" has a contrast of ${contrast.toFixed(1)}`);
    process.exitCode = 1;
  }
}

for (const theme of ["light", "dark"]) {
  // At twice the size, even a thin line has some pixels of its own color.
  await withGame(["--force-device-scale-factor=2"], async tab => {
    await tab.setMedia({
      "forced-colors": "active",
      "prefers-color-scheme": theme,
      "prefers-reduced-motion": "reduce",
    });

    for (const button of ["Oval, 0 hearts", "Cut", "Kite, 0 hearts", "Chef's surprise, 0 served", "Banquet"]) {
      await tab.press(button);
      await expectPlain(tab, `${theme}, after ${button}`, "button:enabled");
    }

    const sound = "[aria-label=Sound]";
    const looks = new Set();
    for (const state of ["muted", "on"]) {
      await tab.press("Sound");
      await expectPlain(tab, `${theme}, sound ${state}`, sound);
      looks.add(await screenshot(tab, { ...await boxOf(tab, sound), scale: 1 }));
    }
    assert.equal(looks.size, 2, `${theme}: Sound looks the same on and muted`);

    for (const selector of [sound, "[aria-current]"]) {
      const { x, y, width, height } = await boxOf(tab, selector);
      await tab.send("Input.dispatchMouseEvent", { type: "mouseMoved", x: x + width / 2, y: y + height / 2 });
      await expectPlain(tab, `${theme}, under the pointer`, `${selector}:hover`);
    }

    for (const button of [...Array(5).fill("Move on"), "Finish"]) {
      await tab.press(button);
      await tab.press("Leave it");
    }
    await expectPlain(tab, `${theme}, the closing card`, "dialog button");
    for (const button of ["Close", "Banquet scores"]) await tab.press(button);
    await expectPlain(tab, `${theme}, the trophy`, "dialog button");
  });
}
