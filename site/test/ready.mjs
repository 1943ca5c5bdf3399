#!/usr/bin/env node
// Checks what the packing says about opening without a signal against what then happens.
import assert from "node:assert/strict";
import { setTimeout as sleep } from "node:timers/promises";
import { cleanUp, resumeServer, stallServer, stopServer, visit } from "./support/chromium.mjs";

const ready = "Ready for no signal";
const notReady = "Not yet ready for no signal";

// The page begins to keep itself a second after it has loaded, and is done within another.
async function expectStaysUnready(page) {
  for (let count = 0; count < 30; count++) {
    await page.shows(".readiness", notReady);
    await sleep(100);
  }
}

// These run in the page. Each takes away something that it needs, as a browser or its user might.
const losses = {
  "its saved files": async () => {
    for (const name of await caches.keys()) await caches.delete(name);
  },
  "its saved script": async () => {
    const cache = await caches.open((await caches.keys())[0]);
    await cache.delete(document.querySelector("script[src]").src);
  },
  "its saved HTML": async () => {
    const cache = await caches.open((await caches.keys())[0]);
    await cache.delete("./", { ignoreSearch: true });
  },
  "its service worker": async () => {
    // Any sooner, the page is still registering it, and would bring it back.
    await new Promise((resolve) => setTimeout(resolve, 3000));
    await (await navigator.serviceWorker.getRegistration()).unregister();
  },
};

async function expectWontOpen(phone) {
  stopServer();
  const opening = visit("  It doesn't open with no signal", async (page) => {
    await sleep(1000);
    assert.equal(await page.run(() => document.querySelector(".drop") !== null), true, "blank");
  }, { phone });
  await assert.rejects(opening, /blank|ERR_/);
  await resumeServer();
}

try {
  stallServer("icon.png");
  await visit("A first visit, whose last file is slow to come", async (page) => {
    await expectStaysUnready(page);
    await resumeServer();
    await page.shows(".readiness", ready);
  });

  stopServer();
  await visit("Closed at once, and opened with no signal", async (page) => {
    await page.shows("main .drop", "77 m");
    await page.shows(".readiness", ready);
  });

  await resumeServer();
  await visit("A browser that can't keep the page", async (page) => {
    await expectStaysUnready(page);
    await page.press("Go underground", "Yes", "Rig one anchor");
    await page.shows(".tally .numeral b", "1", "0", "0");
  }, { phone: "plain", setUp: "delete Navigator.prototype.serviceWorker" });

  for (const file of ["sw.js", "manifest.json"]) {
    stallServer(file);
    await visit(`A first visit that never gets ${file}`, expectStaysUnready, { phone: file });
    await expectWontOpen(file);
  }

  for (const [loss, lose] of Object.entries(losses)) {
    await visit(`A page that loses ${loss}`, async (page) => {
      await page.shows(".readiness", ready);
      stopServer();
      await page.run(lose);
      await page.shows(".readiness", notReady);
    }, { phone: loss });
    await expectWontOpen(loss);
  }

  await visit("A browser that's killed as soon as it's ready", async (page) => {
    await page.shows(".readiness", ready);
  }, { phone: "killed", endsInCrash: true });

  stopServer();
  await visit("  It opens with no signal", async (page) => {
    await page.shows("main .drop", "77 m");
  }, { phone: "killed" });
} finally {
  cleanUp();
}
