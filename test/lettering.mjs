#!/usr/bin/env node
// Checks that the captions and the overflow count aren't cut off in a browser that has a minimum
// font size. People with low vision set one, and the stage is drawn to scale, so its text is often
// smaller than that.
import assert from "node:assert/strict";
import { click, inChromium, withSite } from "./support/chromium.mjs";

// This runs in the page. It gives each piece of a tile's text, and whether it's all in the tile.
function lettering(selector) {
  const tile = document.querySelector(selector);
  if (!tile) return [];

  const outer = tile.getBoundingClientRect();
  const pieces = [];
  const walker = document.createTreeWalker(tile, NodeFilter.SHOW_TEXT);
  while (walker.nextNode()) {
    if (!walker.currentNode.data) continue;

    const range = new Range();
    range.selectNode(walker.currentNode);
    const box = range.getBoundingClientRect();
    const fits = outer.left <= box.left && box.right <= outer.right
      && outer.top <= box.top && box.bottom <= outer.bottom;
    pieces.push({ text: walker.currentNode.data, fits });
  }

  return pieces;
}

async function checkMonitor(page) {
  await page.load();
  await page.run(click, "Monitor");
  await page.run(click, "Show minimums");
  assert.deepEqual(await page.run(lettering, ".captions"), [
    { text: "Priya: Captions appear here, and", fits: true },
    { text: "nothing may cover them.", fits: true },
  ]);
}

// Every step of a crowded meeting, on each screen and for small and large text.
async function checkRehearsals(page) {
  const seen = new Set();
  for (const text_size of [14, 26]) {
    await page.load({ needs: { text_size, line_length: 23, lines: 3, face_width: 80 } });
    for (const label of ["Rehearse", "Crowded all-hands"]) await page.run(click, label);
    for (const device of ["Laptop", "Monitor", "Tablet", "Phone"]) {
      await page.run(click, device);
      for (let step = 1; step <= 11; step++) {
        await page.run(click, `Step ${step}`);
        await page.run(() => document.getAnimations().forEach((animation) => animation.finish()));
        for (const tile of [".captions", ".counter"]) {
          for (const { text, fits } of await page.run(lettering, tile)) {
            assert(fits, `${device}, ${text_size} px, step ${step}: "${text}" is cut off`);
            seen.add(tile);
          }
        }
      }
    }
  }

  assert.equal(seen.size, 2);
}

// 24 px is the most that Chromium's settings offer.
for (const [check, size] of [[checkMonitor, 16], [checkRehearsals, 24]]) {
  const flags = [`--blink-settings=minimumFontSize=${size}`];
  await withSite((site) => inChromium(site, check, { flags }));
}
