// Drives the built site in Chromium, for what Stet's page tests can't set up.
import assert from "node:assert/strict";
import { spawn } from "node:child_process";
import { once } from "node:events";
import { mkdtemp, readFile, rm } from "node:fs/promises";
import { createServer } from "node:http";
import { tmpdir } from "node:os";
import { extname, join } from "node:path";

async function serveSite() {
  const types = { ".html": "text/html", ".js": "text/javascript", ".css": "text/css" };
  const server = createServer(async (request, response) => {
    const path = new URL(request.url, "http://127.0.0.1").pathname.replace(/\/$/, "/index.html");
    const body = await readFile(join(process.env.SITE, path)).catch(() => null);
    response.writeHead(body ? 200 : 404, { "content-type": types[extname(path)] ?? "text/plain" });
    response.end(body);
  });
  await once(server.listen(0, "127.0.0.1"), "listening");
  return server;
}

// Starts Chromium, and returns a function that sends it a DevTools command.
function startChromium(profile, extraFlags) {
  const flags = ["--headless", "--remote-debugging-pipe", `--user-data-dir=${profile}`];
  flags.push("--disable-background-networking", ...extraFlags);

  // Without these, edges are smoothed a little differently when only part of a layer is redrawn.
  flags.push("--disable-lcd-text", "--disable-partial-raster");

  // Chromium can't have its sandbox as root. It loads only this site.
  if (process.getuid() === 0) flags.push("--no-sandbox");

  const browser = spawn(process.env.CHROME_PATH ?? "chromium", flags, {
    stdio: ["ignore", "ignore", "ignore", "pipe", "pipe"],
    // It gets a group of its own, so that all of it can be killed. It ends if its pipe closes.
    detached: true,
  });
  const waiting = new Map();
  let lastId = 0;
  let unread = "";
  browser.stdio[4].setEncoding("utf8").on("data", (text) => {
    const messages = (unread + text).split("\0");
    unread = messages.pop();
    for (const message of messages.map(JSON.parse)) waiting.get(message.id)?.(message);
  });

  async function send(method, params, sessionId) {
    const id = ++lastId;
    browser.stdio[3].write(`${JSON.stringify({ id, method, params, sessionId })}\0`);
    const reply = await new Promise((resolve) => waiting.set(id, resolve));
    assert(!reply.error, `${method}: ${reply.error?.message}`);
    return reply.result;
  }

  return { browser, send };
}

async function openPage(send, url) {
  const { targetId } = await send("Target.createTarget", { url: "about:blank" });
  const { sessionId } = await send("Target.attachToTarget", { targetId, flatten: true });
  const command = (method, params) => send(method, params, sessionId);
  await command("Emulation.setDeviceMetricsOverride", {
    width: 1280, height: 900, deviceScaleFactor: 1, mobile: false,
  });
  await command("Page.enable");

  async function run(inPage, ...args) {
    const { result, exceptionDetails } = await command("Runtime.evaluate", {
      expression: `(${inPage})(...${JSON.stringify(args)})`,
      awaitPromise: true,
      returnByValue: true,
    });
    assert(!exceptionDetails, exceptionDetails?.exception?.description);
    return result.value;
  }

  // Opens the site, with `saved` as her profile if that's given.
  async function load(saved) {
    if (saved) {
      await command("Page.addScriptToEvaluateOnNewDocument", {
        source: `localStorage.setItem("sightline", ${JSON.stringify(JSON.stringify(saved))})`,
      });
    }

    await command("Page.navigate", { url });
    while (!(await run(() => document.querySelector(".stage") !== null))) {
      await new Promise((resolve) => setTimeout(resolve, 50));
    }
  }

  const picture = async (clip) => (await command("Page.captureScreenshot", { clip })).data;
  return { command, load, run, picture };
}

// This runs in the page.
export async function click(label) {
  const frame = () => new Promise(requestAnimationFrame);
  const matches = (button) => (button.ariaLabel ?? button.textContent).replace(/^\d/, "") === label;
  [...document.querySelectorAll("button, label")].find(matches).click();
  await frame();
  await frame();
}

// Gives `use` the site's address, and an empty folder for Chromium's profile.
export async function withSite(use) {
  const server = await serveSite();
  const profile = await mkdtemp(join(tmpdir(), "sightline-"));
  try {
    await use({ url: `http://127.0.0.1:${server.address().port}/`, profile });
  } finally {
    server.close();
    await rm(profile, { recursive: true, force: true, maxRetries: 5 });
  }
}

export async function inChromium(site, check, { flags = [], endsInCrash = false } = {}) {
  const { browser, send } = startChromium(site.profile, flags);
  const closed = once(browser, "close");
  const kill = () => process.kill(-browser.pid, "SIGKILL");
  const limit = setTimeout(kill, 300_000);
  try {
    await Promise.race([
      openPage(send, site.url).then(check),
      closed.then(() => assert.fail("Chromium ended early, or the check ran out of time")),
    ]);
  } finally {
    if (endsInCrash) kill();
    else send("Browser.close");
    await closed;
    clearTimeout(limit);
  }
}
