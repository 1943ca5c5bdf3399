#!/usr/bin/env node
// Works the built site through Chromium's accessibility tree, which only an extension can reach.
import { createHash } from "node:crypto";
import { writeFileSync } from "node:fs";
import { join } from "node:path";
import { setTimeout as sleep } from "node:timers/promises";
import { cleanUp, pageFor, visit } from "./support/chromium.mjs";
import { copyText, paste } from "./support/texts.mjs";

// An unpacked extension's id is the hash of its folder, spelled with the letters a to p.
const folder = join(import.meta.dirname, "support", "reader");
const hash = createHash("sha256").update(folder).digest("hex").slice(0, 32);
const id = hash.replace(/./g, (digit) => "abcdefghijklmnop"[parseInt(digit, 16)]);
const moreFlags = [
  `--load-extension=${folder}`,
  `--allowlisted-extension-id=${id}`,
  "--force-renderer-accessibility",
];

// Gives a function that presses buttons, or nothing in a Chromium that loads no extensions.
async function findReader(send) {
  for (let count = 0; count < 100; count++, await sleep(100)) {
    const { targetInfos } = (await send("Target.getTargets")).result;
    const targetId = targetInfos.find((target) => target.url.includes(id))?.targetId;
    if (!targetId) continue;
    const { sessionId } = (await send("Target.attachToTarget", { targetId, flatten: true })).result;
    const reader = pageFor((method, params) => send(method, params, sessionId));
    return async (...labels) => {
      for (const label of labels) {
        await reader.until(true, (name) => pressButton(name), label);
        await sleep(300);
      }
    };
  }
}

try {
  await visit("With a screen reader", async (page, send) => {
    const press = await findReader(send);
    if (!press) return writeFileSync(process.env.SKIP_FILE, "this Chromium loads no extensions");
    const asks = (...questions) => page.shows("dialog:not(.panel, .locked) h2", ...questions);

    await press("Go underground");
    await asks("Go underground?");
    await page.shows(".hold small", "hold");
    await press("Yes");
    await page.shows(".pitch-heading h2 b", "P1");

    await press("Lock", "Unlock");
    await asks("Unlock?");
    await press("Cancel");
    await asks();
    await page.shows(".locked .hold span", "Unlock");
    await press("Unlock", "Yes");
    await page.shows(".locked");

    await page.touch("Head out", 40);
    await page.shows(`[aria-label="Head out"] small`, "hold it longer");
    await sleep(300);
    await asks();

    // The rest of two days takes in every other held button.
    async function confirm(label, news) {
      await press(label);
      await asks(`${label}?`);
      await press("Yes");
      await page.shows(".news p", news);
    }

    await press("Rig one anchor");
    await confirm("Next pitch", "P2 begun");
    await press("Pick a rope", "Rig Blue 55 m");
    await confirm("Head out", "Headed out");
    await confirm("Bag the rest", "Rest of P2 in the bags");
    await press("Up to P1");
    await confirm("Leave the rest", "Rest of P1 staying");
    await confirm("Close the trip", "Trip closed");
    await confirm("Reopen the count", "Count reopened");
    await press("Undo");
    await confirm("Redo", "Count reopened");
    await press("Undo");
    await confirm("Undo", "Undid: Trip closed");
    await press("Redo", "Hand over");
    const handover = await page.run(copyText);
    await press("Done");
    await confirm("Pack for day 2", "Day 2 begun");
    await confirm("Start another cave", "Another cave begun");
    await press("Take over");
    await page.until(true, paste, handover);
    await press("Read the text");
    await confirm("Take it over", "Took over from day 1");
    await press("Go underground", "Yes", "Down to P2");
    await confirm("Rig as before", "P2 rigged as before");
  }, { moreFlags });
} finally {
  cleanUp();
}
