// Serves the built site, and drives Chromium on it, for the scripts in the folder above.
import assert from "node:assert/strict";
import { spawn } from "node:child_process";
import { once } from "node:events";
import { existsSync, mkdtempSync, readFileSync, rmSync } from "node:fs";
import { createServer } from "node:http";
import { tmpdir } from "node:os";
import { delimiter, extname, join } from "node:path";
import { setTimeout as sleep } from "node:timers/promises";
import { isDeepStrictEqual } from "node:util";

const patienceMs = 30_000;
const folder = "/club/tally/";
const types = {
  ".css": "text/css",
  ".html": "text/html",
  ".js": "text/javascript",
  ".json": "application/json",
  ".png": "image/png",
};

let stalledEnding;
const stalled = [];
const server = createServer(answer);

function answer(request, response) {
  const path = new URL(request.url, "http://127.0.0.1").pathname;
  if (stalledEnding !== undefined && path.endsWith(stalledEnding)) {
    return stalled.push([request, response]);
  }

  const file = join(process.env.SITE, path.slice(folder.length) || "index.html");
  if (!path.startsWith(folder) || !existsSync(file)) return response.writeHead(404).end();

  // With no-store, the browser's own cache can't stand in for the page's saved copy.
  response.writeHead(200, {
    "cache-control": "no-store",
    "content-type": types[extname(file)] ?? "text/plain",
  });
  response.end(readFileSync(file));
}

function findChromium() {
  const onPath = ["chromium", "chromium-browser", "google-chrome", "chrome-headless-shell"]
    .flatMap((name) => process.env.PATH.split(delimiter).map((place) => join(place, name)))
    .find(existsSync);
  return process.env.CHROME || process.env.CHROME_PATH || onPath || assert.fail("no Chromium");
}

// Returns a function that makes one call of the DevTools protocol, whose messages end with a NUL.
function connect(chromium) {
  const waiting = [];
  let unread = "";
  chromium.stdio[4].setEncoding("utf8").on("data", (text) => {
    const messages = (unread + text).split("\0");
    unread = messages.pop();
    for (const reply of messages.map((message) => JSON.parse(message))) waiting[reply.id]?.(reply);
  });

  return (method, params = {}, sessionId) =>
    new Promise((resolve, reject) => {
      const id = waiting.push(resolve) - 1;
      chromium.stdio[3].write(JSON.stringify({ id, method, params, sessionId }) + "\0");
      setTimeout(() => reject(new Error(`${method} got no reply`)), patienceMs).unref();
    });
}

export function pageFor(call) {
  async function run(look, ...inputs) {
    const expression = `(${look})(...${JSON.stringify(inputs)})`;
    const options = { expression, awaitPromise: true, returnByValue: true };
    return (await call("Runtime.evaluate", options)).result?.result.value;
  }

  // Runs `look` in the page until it gives what's expected.
  async function until(expected, look, ...inputs) {
    const deadline = Date.now() + patienceMs;
    for (;;) {
      const seen = await run(look, ...inputs);
      if (isDeepStrictEqual(seen, expected)) return;
      if (Date.now() > deadline) assert.fail(`${look} of ${inputs} gave ${JSON.stringify(seen)}`);
      await sleep(50);
    }
  }

  function texts(selector) {
    return [...document.querySelectorAll(selector)].map((element) => element.textContent);
  }

  function click(label) {
    const button = [...document.querySelectorAll("button:enabled")]
      .find((other) => (other.ariaLabel ?? other.textContent) === label);
    button?.click();
    return button !== undefined;
  }

  function middleOf(label) {
    const button = document.querySelector(`button[aria-label="${label}"]`);
    const { x, y, width, height } = button.getBoundingClientRect();
    return { x: x + width / 2, y: y + height / 2 };
  }

  return {
    run,
    until,
    async touch(label, ms) {
      const touchPoints = [await run(middleOf, label)];
      await call("Input.dispatchTouchEvent", { type: "touchStart", touchPoints });
      await sleep(ms);
      await call("Input.dispatchTouchEvent", { type: "touchEnd", touchPoints: [] });
    },
    async holdMouse(label, button, ms) {
      const press = { ...(await run(middleOf, label)), button, clickCount: 1 };
      await call("Input.dispatchMouseEvent", { type: "mousePressed", ...press, force: 0.5 });
      await sleep(ms);
      await call("Input.dispatchMouseEvent", { type: "mouseReleased", ...press });
    },
    shows: (selector, ...expected) => until(expected, texts, selector),
    // These count as a keyboard's presses, so a button that's held asks for a "Yes" instead.
    async press(...labels) {
      for (const label of labels) await until(true, click, label);
    },
  };
}

// Each visit starts the browser afresh, so it has only what an earlier one left on the phone.
// `setUp` is a script that runs before the page's own.
export async function visit(title, steps, options = {}) {
  const { endsInCrash = false, phone = "first", setUp = "", moreFlags = [] } = options;
  console.log(title);
  const storage = join(phones, phone);
  const flags = ["--headless", "--remote-debugging-pipe", `--user-data-dir=${storage}`];
  flags.push(...moreFlags);
  if (process.env.STET_NO_BROWSER_SANDBOX === "1") flags.push("--no-sandbox");
  const stdio = ["ignore", "ignore", "ignore", "pipe", "pipe"];
  const chromium = spawn(findChromium(), flags, { stdio, detached: true, timeout: 6 * patienceMs });
  const exit = once(chromium, "exit");
  const send = connect(chromium);
  try {
    const { targetId } = (await send("Target.createTarget", { url: "about:blank" })).result;
    const { sessionId } = (await send("Target.attachToTarget", { targetId, flatten: true })).result;
    const call = (method, params) => send(method, params, sessionId);

    // An iPhone can't vibrate, and has to count all the same.
    await call("Page.enable");
    await call("Page.addScriptToEvaluateOnNewDocument", {
      source: `delete Navigator.prototype.vibrate; ${setUp}`,
    });
    assert.equal((await call("Page.navigate", { url })).result.errorText, undefined);
    await steps(pageFor(call), send);
  } finally {
    // The minus takes in all of this browser's processes, so that none can finish a save.
    if (endsInCrash) process.kill(-chromium.pid, "SIGKILL");
    else send("Browser.close").catch(() => chromium.kill());
    await exit;
  }
}

// Leaves the requests for this file waiting, or else all of them.
export function stallServer(file = "") {
  stalledEnding = file;
}

// Answers what was stalled, and listens again if it had stopped.
export async function resumeServer() {
  stalledEnding = undefined;
  for (const [request, response] of stalled.splice(0)) answer(request, response);
  if (!server.listening) await once(server.listen(port, "127.0.0.1"), "listening");
}

export function stopServer() {
  server.close();
  server.closeAllConnections();
}

export function cleanUp() {
  stopServer();
  rmSync(phones, { recursive: true, maxRetries: 10 });
}

await once(server.listen(0, "127.0.0.1"), "listening");
const { port } = server.address();
const url = `http://127.0.0.1:${port}${folder}`;
const phones = mkdtempSync(join(tmpdir(), "phones-"));
