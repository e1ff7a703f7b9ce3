#!/usr/bin/env node
// Checks that no caption is cut off in a browser that has a minimum font size. People with low
// vision set one, and the stage is drawn to scale, so its text is often smaller than that.
import assert from "node:assert/strict";
import { click, inChromium, withSite } from "./support/chromium.mjs";

// This runs in the page. It gives each piece of a tile's text, and whether it's all in the tile.
function lettering(selector) {
  const tile = document.querySelector(selector);
  if (!tile) return [];

  const outer = tile.getBoundingClientRect();
  const pieces = [];
  const walker = document.createTreeWalker(tile, NodeFilter.SHOW_TEXT);
  while (walker.nextNode()) {
    if (!walker.currentNode.data) continue;

    const range = new Range();
    range.selectNode(walker.currentNode);
    const box = range.getBoundingClientRect();
    const fits = outer.left <= box.left && box.right <= outer.right
      && outer.top <= box.top && box.bottom <= outer.bottom;
    pieces.push({ text: walker.currentNode.data, fits });
  }

  return pieces;
}

async function checkMonitor(page) {
  await page.load();
  await page.run(click, "Monitor");
  await page.run(click, "Show minimums");
  assert.deepEqual(await page.run(lettering, ".captions"), [
    { text: "Priya: Captions appear here, and", fits: true },
    { text: "nothing may cover them.", fits: true },
  ]);
}

await withSite((site) => inChromium(site, checkMonitor, ["--blink-settings=minimumFontSize=16"]));
