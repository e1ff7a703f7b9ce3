#!/usr/bin/env node
// Checks that her latest change outlasts a browser that's killed.
import assert from "node:assert/strict";
import { setTimeout as sleep } from "node:timers/promises";
import { click, inChromium, withSite } from "./support/chromium.mjs";

// This runs in the page.
const interpreterX = () => document.querySelector(".signer").style.getPropertyValue("--x");

// Chromium puts a site's first save on disk within seconds, and then waits up to a minute.
async function arrange(page) {
  await page.load();
  await page.run(click, "Middle");
  await sleep(7000);
  await page.run(click, "Right");
  assert.equal(await page.run(interpreterX), "830");
  await sleep(4000);
}

// What a crash took comes back a moment after the page opens.
async function comeBack(page) {
  await page.load();
  for (let tries = 0; tries < 100 && (await page.run(interpreterX)) !== "830"; tries++) {
    await sleep(100);
  }

  assert.equal(await page.run(interpreterX), "830", "her last change was lost");
}

await withSite(async (site) => {
  await inChromium(site, arrange, { endsInCrash: true });
  await inChromium(site, comeBack);
});
