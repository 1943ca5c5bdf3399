#!/usr/bin/env node
// Opens the built site once with a signal, and then finishes a trip without one, despite a crash. A
// page test has no service worker, so this drives Chromium itself. `stet test --scripts` runs it.
import assert from "node:assert/strict";
import { spawn } from "node:child_process";
import { once } from "node:events";
import { existsSync, mkdtempSync, readFileSync, rmSync } from "node:fs";
import { createServer } from "node:http";
import { tmpdir } from "node:os";
import { delimiter, extname, join } from "node:path";
import { setTimeout as sleep } from "node:timers/promises";
import { isDeepStrictEqual } from "node:util";

const patienceMs = 30_000;
const folder = "/club/tally/";
const types = {
  ".css": "text/css",
  ".html": "text/html",
  ".js": "text/javascript",
  ".json": "application/json",
  ".png": "image/png",
};

let isAnswering = true;
const server = createServer((request, response) => {
  if (!isAnswering) return;
  const path = new URL(request.url, "http://127.0.0.1").pathname;
  const file = join(process.env.SITE, path.slice(folder.length) || "index.html");
  if (!path.startsWith(folder) || !existsSync(file)) return response.writeHead(404).end();

  // With no-store, the browser's own cache can't stand in for the page's saved copy.
  response.writeHead(200, {
    "cache-control": "no-store",
    "content-type": types[extname(file)] ?? "text/plain",
  });
  response.end(readFileSync(file));
});

function findChromium() {
  const onPath = ["chromium", "chromium-browser", "google-chrome", "chrome-headless-shell"]
    .flatMap((name) => process.env.PATH.split(delimiter).map((place) => join(place, name)))
    .find(existsSync);
  return process.env.CHROME || process.env.CHROME_PATH || onPath || assert.fail("no Chromium");
}

// Returns a function that makes one call of the DevTools protocol, whose messages end with a NUL.
function connect(chromium) {
  const waiting = [];
  let unread = "";
  chromium.stdio[4].setEncoding("utf8").on("data", (text) => {
    const messages = (unread + text).split("\0");
    unread = messages.pop();
    for (const reply of messages.map((message) => JSON.parse(message))) waiting[reply.id]?.(reply);
  });

  return (method, params = {}, sessionId) =>
    new Promise((resolve, reject) => {
      const id = waiting.push(resolve) - 1;
      chromium.stdio[3].write(JSON.stringify({ id, method, params, sessionId }) + "\0");
      setTimeout(() => reject(new Error(`${method} got no reply`)), patienceMs).unref();
    });
}

function pageFor(call) {
  // Runs `look` in the page until it gives what's expected.
  async function until(expected, look, ...inputs) {
    const expression = `(${look})(...${JSON.stringify(inputs)})`;
    const deadline = Date.now() + patienceMs;
    for (;;) {
      const options = { expression, awaitPromise: true, returnByValue: true };
      const seen = (await call("Runtime.evaluate", options)).result?.result.value;
      if (isDeepStrictEqual(seen, expected)) return;
      if (Date.now() > deadline) assert.fail(`${expression} gave ${JSON.stringify(seen)}`);
      await sleep(50);
    }
  }

  function texts(selector) {
    return [...document.querySelectorAll(selector)].map((element) => element.textContent);
  }

  function click(label) {
    const button = [...document.querySelectorAll("button:enabled")]
      .find((other) => (other.ariaLabel ?? other.textContent) === label);
    button?.click();
    return button !== undefined;
  }

  return {
    until,
    shows: (selector, ...expected) => until(expected, texts, selector),
    // These count as a keyboard's presses, so a button that's held asks for a "Yes" instead.
    async press(...labels) {
      for (const label of labels) await until(true, click, label);
    },
  };
}

// Each visit starts the browser afresh, so it has only what an earlier one left on the phone.
async function visit(title, steps, { endsInCrash = false } = {}) {
  console.log(title);
  const flags = ["--headless", "--remote-debugging-pipe", `--user-data-dir=${phone}`];
  if (process.env.STET_NO_BROWSER_SANDBOX === "1") flags.push("--no-sandbox");
  const stdio = ["ignore", "ignore", "ignore", "pipe", "pipe"];
  const chromium = spawn(findChromium(), flags, { stdio, detached: true, timeout: 6 * patienceMs });
  const exit = once(chromium, "exit");
  const send = connect(chromium);
  try {
    const { targetId } = (await send("Target.createTarget", { url: "about:blank" })).result;
    const { sessionId } = (await send("Target.attachToTarget", { targetId, flatten: true })).result;
    const call = (method, params) => send(method, params, sessionId);

    // An iPhone can't vibrate, and has to count all the same.
    await call("Page.enable");
    await call("Page.addScriptToEvaluateOnNewDocument", {
      source: "delete Navigator.prototype.vibrate",
    });
    assert.equal((await call("Page.navigate", { url })).result.errorText, undefined);
    await steps(pageFor(call));
  } finally {
    // The minus takes in all of this browser's processes, so that none can finish a save.
    if (endsInCrash) process.kill(-chromium.pid, "SIGKILL");
    else send("Browser.close").catch(() => chromium.kill());
    await exit;
  }
}

function stopServer() {
  server.close();
  server.closeAllConnections();
}

await once(server.listen(0, "127.0.0.1"), "listening");
const url = `http://127.0.0.1:${server.address().port}${folder}`;
const phone = mkdtempSync(join(tmpdir(), "phone-"));
try {
  await visit("At the hut, with a signal", async (page) => {
    await page.press("Unpack Red 80 m");
    await page.shows("main .drop", "52 m");
    await page.until("activated", async () => {
      return (await navigator.serviceWorker.getRegistration())?.active?.state;
    });
  });

  isAnswering = false;
  await visit("At the entrance, where it connects but nothing arrives", async (page) => {
    await page.shows("main .drop", "52 m");
    await page.press("Go underground", "Yes", "Rig one anchor", "Pick a rope", "Rig Blue 55 m");
    await page.shows("main .drop", "37 m");
  });

  stopServer();
  await visit("In the cave, with no signal", async (page) => {
    await page.shows("main .drop", "37 m");
    await page.shows(".tally .numeral b", "1", "0", "0");
    await page.until("rgb(0, 0, 0)", () => getComputedStyle(document.body).backgroundColor);
    await page.until(true, async () => (await fetch("icon.png")).ok);
    await page.until(false, () => "vibrate" in navigator);
    await page.press("Head out", "Yes", "Leave Blue 55 m", "Leave one anchor");
    await page.shows(".news p", "+1 anchor staying on P1");

    // This lets a save reach the disk, and is too short for the browser's plain storage.
    await sleep(3000);
  }, { endsInCrash: true });

  await visit("After the browser was killed, with no signal", async (page) => {
    await page.shows(".tally .numeral small", "1 staying", "0 staying", "0 staying");
    await page.press("Close the trip", "Yes");
    await page.shows(".news p", "Trip closed");
    await page.shows(".hanging > *", "P1", "Blue 55 m", "1 anchor");
    await page.shows(".ledger tbody tr:first-child > *", "Rope, m", "62", "55", "0", "117");
  });
} finally {
  stopServer();
  rmSync(phone, { recursive: true, maxRetries: 10 });
}
