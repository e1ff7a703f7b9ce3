#!/usr/bin/env node
// Checks that a press of Find a layout takes under a second, in the built site.
import assert from "node:assert/strict";
import { inChromium, withSite } from "./support/chromium.mjs";

const place = (x, y, width, height) => ({ x, y, width, height });

// The interpreter and captions are in the way, so they have to move, which takes the most work.
function drawing(width, height) {
  const corner = place(0, 0, 100, 100);
  const people = { speaker: corner, gallery: corner };
  const interpreter = place(100, 100, width - 200, height - 400);
  const anchors = { interpreter, captions: corner, partner: corner };
  return { width, height, anchors, slides: corner, talking: people, sharing: people };
}

const most = {
  signer_height: 520, side_room: 45, head_room: 30, text_size: 56, lines: 5, line_length: 64,
  slides_width: 1280, speaker_width: 640, face_width: 320, quiet_margin: 40,
};
const least = {
  signer_height: 120, side_room: 10, head_room: 0, text_size: 14, lines: 1, line_length: 20,
  slides_width: 1280, speaker_width: 120, face_width: 80,
};

// The largest window has the most room to hand out. In the last, every slider is tried at every notch.
const profiles = [
  [{ needs: least, laptop: drawing(4000, 4000) }, "Works for me"],
  [{ needs: most, laptop: drawing(4000, 4000) }, "Works for me"],
  [{ needs: most, laptop: drawing(2200, 1500) }, "Works, with limits"],
];

// This runs in the page.
async function press() {
  const start = performance.now();
  document.querySelector("#find-layout").click();
  while (!document.querySelector(".finding p")) await new Promise(requestAnimationFrame);
  const said = (selector) => document.querySelector(selector).textContent;
  return [performance.now() - start, said(".finding p"), said(".screen-verdict .badge")];
}

for (const [profile, expected] of profiles) {
  await withSite((site) => inChromium(site, async (page) => {
    await page.load(profile);
    const [milliseconds, message, verdict] = await page.run(press);
    console.log(`${Math.round(milliseconds)} ms: ${message}`);
    assert.match(message, /^The interpreter and captions moved/);
    assert.equal(verdict, expected);
    assert(milliseconds < 1000, `a press took ${milliseconds} ms`);
  }));
}
