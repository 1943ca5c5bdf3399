#!/usr/bin/env node
// Opens the built site once with a signal, and then finishes a trip without one, despite a crash. A
// page test has no service worker, so this drives Chromium itself. `stet test --scripts` runs it.
import { setTimeout as sleep } from "node:timers/promises";
import { cleanUp, stallServer, stopServer, visit } from "./support/chromium.mjs";

try {
  await visit("At the hut, with a signal", async (page) => {
    await page.press("Unpack Red 80 m");
    await page.shows("main .drop", "52 m");
    await page.shows(".readiness", "Ready for no signal");
  });

  stallServer();
  await visit("At the entrance, where it connects but nothing arrives", async (page) => {
    await page.shows("main .drop", "52 m");
    await page.press("Go underground", "Yes", "Rig one anchor", "Pick a rope", "Rig Blue 55 m");
    await page.shows("main .drop", "37 m");
  });

  stopServer();
  await visit("In the cave, with no signal", async (page) => {
    await page.shows("main .drop", "37 m");
    await page.shows(".tally .numeral b", "1", "0", "0");
    await page.until("rgb(0, 0, 0)", () => getComputedStyle(document.body).backgroundColor);
    await page.until(true, async () => (await fetch("icon.png")).ok);
    await page.until(false, () => "vibrate" in navigator);
    await page.press("Head out", "Yes", "Leave Blue 55 m", "Leave one anchor");
    await page.shows(".news p", "+1 anchor staying on P1");

    // This lets a save reach the disk, and is too short for the browser's plain storage.
    await sleep(3000);
  }, { endsInCrash: true });

  await visit("After the browser was killed, with no signal", async (page) => {
    await page.shows(".tally .numeral small", "1 staying", "0 staying", "0 staying");
    await page.press("Close the trip", "Yes");
    await page.shows(".news p", "Trip closed");
    await page.shows(".hanging > *", "P1", "Blue 55 m", "1 anchor");
    await page.shows(".ledger tbody tr:first-child > *", "Rope, m", "62", "55", "0", "117");
  });
} finally {
  cleanUp();
}
