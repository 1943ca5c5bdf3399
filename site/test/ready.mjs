#!/usr/bin/env node
// Checks what the packing says about opening without a signal against what then happens.
import { setTimeout as sleep } from "node:timers/promises";
import { cleanUp, resumeServer, stallServer, stopServer, visit } from "./support/chromium.mjs";

const ready = "Ready for no signal";
const notReady = "Not yet ready for no signal";

// The page begins to keep itself a second after it has loaded, and is done within another.
async function expectStaysUnready(page) {
  for (let count = 0; count < 30; count++) {
    await page.shows(".readiness", notReady);
    await sleep(100);
  }
}

try {
  stallServer("icon.png");
  await visit("A first visit, whose last file is slow to come", async (page) => {
    await expectStaysUnready(page);
    await resumeServer();
    await page.shows(".readiness", ready);
  });

  stopServer();
  await visit("Closed at once, and opened with no signal", async (page) => {
    await page.shows("main .drop", "77 m");
    await page.shows(".readiness", ready);
  });

  await resumeServer();
  await visit("A browser that can't keep the page", async (page) => {
    await expectStaysUnready(page);
    await page.press("Go underground", "Yes", "Rig one anchor");
    await page.shows(".tally .numeral b", "1", "0", "0");
  }, { phone: "plain", setUp: "delete Navigator.prototype.serviceWorker" });
} finally {
  cleanUp();
}
