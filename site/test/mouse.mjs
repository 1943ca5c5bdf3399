#!/usr/bin/env node
// Holds each of a mouse's buttons in the built site, since a page test can hold only the left one.
import { setTimeout as sleep } from "node:timers/promises";
import { cleanUp, visit } from "./support/chromium.mjs";

try {
  await visit("With a mouse", async (page) => {
    await page.press("Go underground", "Yes");
    await page.shows("dialog h2");
    await page.shows(".news p", "Went underground");

    await page.holdMouse("Head out", "right", 1000);
    await sleep(500);
    await page.shows(".news p", "Went underground");
    await page.shows(`[aria-label="Head out"] small`, "hold");

    await page.holdMouse("Head out", "left", 1000);
    await page.shows(".news p", "Headed out");
  }, { moreFlags: ["--window-size=500,900"] });
} finally {
  cleanUp();
}
