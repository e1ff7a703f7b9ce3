#!/usr/bin/env node
// Checks that a tile that's sliding or fading in never changes a pixel of an interpreter or the
// captions. Stet's page tests see every transition as finished, so this drives the built site in
// Chromium and holds the transitions partway. It then paints the other tiles black and white in
// turn, which changes the picture of a protected tile only if one is over it or shows through.
// It also reads the captions' font size, which a page test can only infer from a row's height.
import assert from "node:assert/strict";
import { spawn } from "node:child_process";
import { once } from "node:events";
import { mkdtemp, readFile, rm } from "node:fs/promises";
import { createServer } from "node:http";
import { tmpdir } from "node:os";
import { extname, join } from "node:path";

const protectedTiles = [".signer.active", ".signer.partner", ".captions"];

// The protected tiles lie between the gallery and the speaker, so each new speaker crosses them.
const rect = (x, y, width, height) => ({ x, y, width, height });
const people = { gallery: rect(0, 0, 1280, 180), speaker: rect(0, 540, 1280, 180) };
const laptop = {
  width: 1280,
  height: 720,
  anchors: {
    interpreter: rect(490, 180, 300, 270),
    partner: rect(790, 180, 300, 270),
    captions: rect(0, 450, 1280, 90),
  },
  slides: rect(0, 180, 490, 270),
  talking: people,
  sharing: people,
};

// The whole script, and then new speakers in the middle of a handover.
const buttons = [
  ...Array.from({ length: 12 }, (_, at) => `Step ${at + 2}`),
  "Step 4", "Start handover", "Change speaker", "Switch signer", "Change speaker", "End handover",
];

async function serveSite() {
  const types = { ".html": "text/html", ".js": "text/javascript", ".css": "text/css" };
  const server = createServer(async (request, response) => {
    const path = new URL(request.url, "http://127.0.0.1").pathname.replace(/\/$/, "/index.html");
    const body = await readFile(join(process.env.SITE, path)).catch(() => null);
    response.writeHead(body ? 200 : 404, { "content-type": types[extname(path)] ?? "text/plain" });
    response.end(body);
  });
  await once(server.listen(0, "127.0.0.1"), "listening");
  return server;
}

// Starts Chromium, and returns a function that sends it a DevTools command.
function startChromium(profile) {
  const flags = ["--headless", "--remote-debugging-pipe", `--user-data-dir=${profile}`];
  flags.push("--disable-background-networking");

  // Without these, edges are smoothed a little differently when only part of a layer is redrawn.
  flags.push("--disable-lcd-text", "--disable-partial-raster");

  // Chromium can't have its sandbox as root. It loads only this site.
  if (process.getuid() === 0) flags.push("--no-sandbox");

  const browser = spawn(process.env.CHROME_PATH ?? "chromium", flags, {
    stdio: ["ignore", "ignore", "ignore", "pipe", "pipe"],
  });
  const waiting = new Map();
  let lastId = 0;
  let unread = "";
  browser.stdio[4].setEncoding("utf8").on("data", (text) => {
    const messages = (unread + text).split("\0");
    unread = messages.pop();
    for (const message of messages.map(JSON.parse)) waiting.get(message.id)?.(message);
  });

  async function send(method, params, sessionId) {
    const id = ++lastId;
    browser.stdio[3].write(`${JSON.stringify({ id, method, params, sessionId })}\0`);
    const reply = await new Promise((resolve) => waiting.set(id, resolve));
    assert(!reply.error, `${method}: ${reply.error?.message}`);
    return reply.result;
  }

  return { browser, send };
}

async function openPage(send, url) {
  const { targetId } = await send("Target.createTarget", { url: "about:blank" });
  const { sessionId } = await send("Target.attachToTarget", { targetId, flatten: true });
  const command = (method, params) => send(method, params, sessionId);
  await command("Emulation.setDeviceMetricsOverride", {
    width: 1280, height: 900, deviceScaleFactor: 1, mobile: false,
  });
  await command("Emulation.setEmulatedMedia", {
    features: [{ name: "prefers-reduced-motion", value: "no-preference" }],
  });

  await command("Page.enable");
  await command("Page.addScriptToEvaluateOnNewDocument", {
    source: `localStorage.setItem("sightline", ${JSON.stringify(JSON.stringify({ laptop }))})`,
  });
  await command("Page.navigate", { url });

  // Time stands still for transitions, so they're only ever where `holdAt` has put them.
  await command("Animation.enable");
  await command("Animation.setPlaybackRate", { playbackRate: 0 });

  async function run(inPage, ...args) {
    const { result, exceptionDetails } = await command("Runtime.evaluate", {
      expression: `(${inPage})(...${JSON.stringify(args)})`,
      awaitPromise: true,
      returnByValue: true,
    });
    assert(!exceptionDetails, exceptionDetails?.exception?.description);
    return result.value;
  }

  const picture = async (clip) => (await command("Page.captureScreenshot", { clip })).data;
  return { run, picture };
}

// The next five run in the page.
async function click(label) {
  const frame = () => new Promise(requestAnimationFrame);
  const matches = (button) => (button.ariaLabel ?? button.textContent).replace(/^\d/, "") === label;
  [...document.querySelectorAll("button")].find(matches).click();
  await frame();
  await frame();
}

function holdAt(part) {
  for (const animation of document.getAnimations()) {
    if (part === 1) animation.finish();
    else animation.currentTime = part * animation.effect.getComputedTiming().endTime;
  }
}

function paintOthers(color) {
  const sheet = new CSSStyleSheet();
  sheet.replaceSync(`
    .person, .slides, .counter { background: ${color} !important; > * { visibility: hidden; } }
  `);
  document.adoptedStyleSheets = [sheet];
}

// In the pixels of the meeting's window.
function captionSizes(screenWidth) {
  const scale = document.querySelector(".stage").getBoundingClientRect().width / screenWidth;
  const rows = [...document.querySelectorAll(".captions div")];
  return rows.map((row) => (parseFloat(getComputedStyle(row).fontSize) / scale).toFixed(1));
}

// Where a tile is, less the corners and gaps that are cut from it, and whether another is on it.
function measure(selector) {
  const tile = document.querySelector(selector);
  if (!tile) return null;

  const box = tile.getBoundingClientRect();
  const [x, y] = [Math.ceil(box.left) + 5, Math.ceil(box.top) + 5];
  const [right, bottom] = [Math.floor(box.right) - 5, Math.floor(box.bottom) - 5];
  const isCrossed = [...document.querySelectorAll(".person, .slides, .counter")]
    .map((other) => other.getBoundingClientRect())
    .some((it) => it.left < right && x < it.right && it.top < bottom && y < it.bottom);
  const clip = { x, y, width: right - x, height: bottom - y, scale: 1 };
  return { clip, isCrossed, isAnimated: tile.getAnimations().length > 0 };
}

// Takes one step, and returns the protected tiles that something slid across.
async function checkStep(page, label) {
  await page.run(click, label);
  const crossed = [];
  for (const part of [0.05, 0.25, 0.5, 1]) {
    await page.run(holdAt, part);
    for (const selector of protectedTiles) {
      const tile = await page.run(measure, selector);
      if (!tile) continue;

      assert(!tile.isAnimated, `${label}: ${selector} slides or fades`);
      if (!tile.isCrossed) continue;

      const pictures = [];
      for (const color of ["black", "white"]) {
        await page.run(paintOthers, color);
        pictures.push(await page.picture(tile.clip));
      }

      assert(pictures[0] === pictures[1], `${label}: another tile shows in ${selector}`);
      crossed.push(selector);
    }
  }

  return crossed;
}

async function checkRehearsal(page) {
  while (!(await page.run(() => document.querySelector(".stage") !== null))) {
    await new Promise((resolve) => setTimeout(resolve, 50));
  }

  await page.run(click, "Rehearse");
  await page.run(holdAt, 1);
  const crossed = new Set();
  for (const label of buttons) {
    for (const tile of await checkStep(page, label)) crossed.add(tile);

    // The block is only high enough for two lines at her usual size.
    const sizes = new Set(await page.run(captionSizes, laptop.width));
    assert.deepEqual([...sizes], ["26.0"], `${label}: the captions aren't at her text size`);
  }

  // Otherwise this would pass just because nothing slid.
  assert.deepEqual([...crossed].sort(), [...protectedTiles].sort());
}

const server = await serveSite();
const profile = await mkdtemp(join(tmpdir(), "sightline-"));
const { browser, send } = startChromium(profile);
const closed = once(browser, "close");
const limit = setTimeout(() => browser.kill("SIGKILL"), 300_000);
try {
  const url = `http://127.0.0.1:${server.address().port}/`;
  await Promise.race([
    openPage(send, url).then(checkRehearsal),
    closed.then(() => assert.fail("Chromium ended early, or the check ran out of time")),
  ]);
} finally {
  send("Browser.close");
  await closed;
  clearTimeout(limit);
  server.close();
  await rm(profile, { recursive: true, force: true, maxRetries: 5 });
}
