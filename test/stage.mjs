#!/usr/bin/env node
// Checks that a tile that's sliding or fading in never changes a pixel of an interpreter, their
// quiet margin or the captions. Stet's page tests see every transition as finished, so this drives
// the built site in Chromium and holds the transitions partway. It then paints the other tiles
// black and white in turn, which changes the picture of a protected tile only if one is over it or
// shows through.
// It also reads the captions' font size as it's drawn, which a page test can't.
import assert from "node:assert/strict";
import { click, inChromium, withSite } from "./support/chromium.mjs";

const signers = [".signer.active", ".signer.partner"];
const margins = signers.map((signer) => `.quiet-margin:has(+ ${signer})`);

// The protected tiles lie between the gallery and the speaker, so each new speaker crosses them.
const rect = (x, y, width, height) => ({ x, y, width, height });
const people = { gallery: rect(0, 0, 1280, 180), speaker: rect(0, 540, 1280, 180) };
const laptop = {
  width: 1280,
  height: 720,
  anchors: {
    interpreter: rect(490, 180, 300, 270),
    partner: rect(790, 180, 300, 270),
    captions: rect(0, 450, 1280, 90),
  },
  slides: rect(0, 180, 490, 270),
  talking: people,
  sharing: people,
};

// A smaller signer leaves room in the same blocks for a margin all round.
const withMargin = { needs: { signer_height: 180, quiet_margin: 30 }, laptop };

// The whole script, and then new speakers in the middle of a handover.
const buttons = [
  ...Array.from({ length: 12 }, (_, at) => `Step ${at + 2}`),
  "Step 4", "Start handover", "Change speaker", "Switch signer", "Change speaker", "End handover",
];

// The next four run in the page.
function holdAt(part) {
  for (const animation of document.getAnimations()) {
    if (part === 1) animation.finish();
    else animation.currentTime = part * animation.effect.getComputedTiming().endTime;
  }
}

function paintOthers(color) {
  const sheet = new CSSStyleSheet();
  sheet.replaceSync(`
    .person, .slides, .counter {
      background: ${color} !important;
      forced-color-adjust: none;
      > * { visibility: hidden; }
    }
  `);
  document.adoptedStyleSheets = [sheet];
}

// In the pixels of the meeting's window.
function captionSizes(screenWidth) {
  const scale = document.querySelector(".stage").getBoundingClientRect().width / screenWidth;
  const rows = [...document.querySelectorAll(".captions text")];
  const drawn = (row) => parseFloat(getComputedStyle(row).fontSize) * row.getScreenCTM().d;
  return rows.map((row) => (drawn(row) / scale).toFixed(1));
}

// Where a tile is, less the corners and gaps that are cut from it, and whether another is on it.
function measure(selector) {
  const tile = document.querySelector(selector);
  if (!tile) return null;

  const box = tile.getBoundingClientRect();
  const cut = tile.matches(".tile") ? 5 : 0;
  const [x, y] = [Math.ceil(box.left) + cut, Math.ceil(box.top) + cut];
  const [right, bottom] = [Math.floor(box.right) - cut, Math.floor(box.bottom) - cut];
  const isCrossed = [...document.querySelectorAll(".person, .slides, .counter")]
    .map((other) => other.getBoundingClientRect())
    .some((it) => it.left < right && x < it.right && it.top < bottom && y < it.bottom);
  const clip = { x, y, width: right - x, height: bottom - y, scale: 1 };
  return { clip, isCrossed, isAnimated: tile.getAnimations().length > 0 };
}

// Takes one step, and returns the protected tiles that something slid across.
async function checkStep(page, label, protectedTiles) {
  await page.run(click, label);
  const crossed = [];
  for (const part of [0.05, 0.25, 0.5, 1]) {
    await page.run(holdAt, part);
    for (const selector of protectedTiles) {
      const tile = await page.run(measure, selector);
      if (!tile) continue;

      assert(!tile.isAnimated, `${label}: ${selector} slides or fades`);
      if (!tile.isCrossed) continue;

      const pictures = [];
      for (const color of ["black", "white"]) {
        await page.run(paintOthers, color);
        pictures.push(await page.picture(tile.clip));
      }

      assert(pictures[0] === pictures[1], `${label}: another tile shows in ${selector}`);
      crossed.push(selector);
    }
  }

  return crossed;
}

async function checkRehearsal(page, forcedColors, profile, protectedTiles) {
  await page.command("Emulation.setEmulatedMedia", {
    features: [
      { name: "prefers-reduced-motion", value: "no-preference" },
      { name: "forced-colors", value: forcedColors },
    ],
  });
  await page.load(profile);

  // Time stands still for transitions, so they're only ever where `holdAt` has put them.
  await page.command("Animation.enable");
  await page.command("Animation.setPlaybackRate", { playbackRate: 0 });
  await page.run(click, "Rehearse");
  await page.run(holdAt, 1);
  const crossed = new Set();
  for (const label of buttons) {
    for (const tile of await checkStep(page, label, protectedTiles)) crossed.add(tile);

    // The block is only high enough for two lines at her usual size.
    const sizes = new Set(await page.run(captionSizes, laptop.width));
    assert.deepEqual([...sizes], ["26.0"], `${label}: the captions aren't at her text size`);
  }

  // Otherwise this would pass just because nothing slid.
  assert.deepEqual([...crossed].sort(), [...protectedTiles].sort());
}

// A high-contrast theme forces its own colors on a page, and drops gradients.
for (const forcedColors of ["none", "active"]) {
  for (const [profile, tiles] of [[{ laptop }, [...signers, ".captions"]], [withMargin, margins]]) {
    const check = (page) => checkRehearsal(page, forcedColors, profile, tiles);
    await withSite((site) => inChromium(site, check));
  }
}
