#!/usr/bin/env node
// Sixty days of 30 pitches, 40 ropes and 300 pieces of hardware, in the built site. It times a tap
// underground, and hands the logbook to a second phone, with no signal at either end. That phone
// then rigs a pitch as before, with as much hardware as can be packed.
import assert from "node:assert/strict";
import { cleanUp, stopServer, visit } from "./support/chromium.mjs";
import { copyText, paste } from "./support/texts.mjs";

const days = 60;
const colours = ["red", "orange", "yellow", "green", "blue", "purple", "white", "black"];
const words = "loose flake left right rebelay wet rub lip bolt thread floods ledge".split(" ");

let seed = 1;
const below = (limit) => (seed = (seed * 48271) % 2147483647) % limit;
const several = (count, make) => Array.from({ length: count }, (_, at) => make(at));
const anyNote = () => several(12, () => words[below(words.length)]).join(" ");
const anyPlace = () => (below(4) === 0 ? "bags" : { left: below(30) });
const ropes = several(40, (at) => ({ colour: colours[at % 8], length: 10 + below(90) }));
const pitches = several(30, (at) => ({ name: `Shaft ${at}`, depth: 10 + at, note: anyNote() }));

// Everything moves every day, which makes for a larger handover than a real cave would.
function closedDay(day) {
  pitches[below(30)].note = anyNote();
  const kinds = several(300, (at) => ["anchor", "sling", "carabiner"][Math.floor(at / 100)]);
  const gear = {
    ropes: ropes.map((rope) => ({ ...rope, pieces: [{ length: rope.length, place: anyPlace() }] })),
    items: kinds.map((kind) => ({ kind, place: anyPlace() })),
  };
  const riggings = several(30, () => {
    return { ropes: [ropes[below(40)]], anchors: below(6), slings: below(6), carabiners: below(6) };
  });
  return { cave: "Deep Pot", day, stage: "closed", allowance: 3, gear, pitches, at: 0, riggings };
}

// A stripped pitch that last took every rope, and the most hardware that the bags can hold.
function heaviestPitch() {
  const kinds = ["anchor", "sling", "carabiner"].flatMap((kind) => several(999, () => kind));
  const gear = {
    ropes: ropes.map((rope) => ({ ...rope, pieces: [{ length: rope.length, place: "bags" }] })),
    items: kinds.map((kind) => ({ kind, place: "bags" })),
  };
  const riggings = [{ ropes, anchors: 999, slings: 999, carabiners: 999 }];
  return { ...closedDay(days + 1), stage: "going_down", gear, riggings };
}

// These two run in the page. This one saves a trip as another tab would, and keeps the logbook.
function saveTrip(trip) {
  const key = Object.keys(localStorage).find((other) => other.endsWith("/trip"));
  localStorage[key] = JSON.stringify({ ...trip, earlier: JSON.parse(localStorage[key]).earlier });
  const change = { key, newValue: localStorage[key], storageArea: localStorage };
  return dispatchEvent(new StorageEvent("storage", change));
}

// The time that the quickest quarter of taps beat, since a busy machine only ever adds to it.
async function timeTaps() {
  const times = [];
  for (let count = 0; count < 80; count++) {
    const before = document.querySelector(".tally b").textContent;
    const start = performance.now();
    document.querySelector(`[aria-label="${count % 2 ? "Take back" : "Rig"} one anchor"]`).click();
    while (document.querySelector(".tally b").innerText === before) await scheduler.yield();
    times.push(performance.now() - start);
    await new Promise((resolve) => setTimeout(resolve, 20));
  }
  return times.sort((a, b) => a - b)[20];
}

async function tapTime(page) {
  await page.press("Go underground", "Yes");
  await page.shows(".news p", "Went underground");
  return await page.run(timeTaps);
}

async function expectWholeLogbook(page, texts) {
  await page.press("Logbook");
  await page.shows(".days > button", ...several(days, (at) => `Deep Pot, day ${days - at}`));
  for (const [day, text] of texts) {
    await page.press(`Deep Pot, day ${day}`);
    await page.shows("dialog dialog .contents > h2", `Deep Pot, day ${day}`);
    assert.equal(await page.run(copyText), text);
    await page.press("Back to the logbook");
  }
}

try {
  const texts = new Map();
  let firstTap;
  let handover;
  for (const phone of ["second", "first"]) {
    await visit(`The ${phone} phone, at the hut`, async (page) => {
      await page.press("Unpack Red 80 m");
      await page.shows(".readiness", "Ready for no signal");
    }, { phone });
  }

  stopServer();
  await visit("Sixty days on the first phone", async (page) => {
    await page.shows("main .drop", "52 m");
    for (let day = 1; day <= days; day++) {
      await page.run(saveTrip, closedDay(day));
      await page.shows(".title", `Deep Pot, day ${day}`);
      if (day === 1 || day % 20 === 0) {
        await page.press("Logbook", `Deep Pot, day ${day}`);
        await page.shows("dialog dialog .contents > h2", `Deep Pot, day ${day}`);
        texts.set(day, await page.run(copyText));
        await page.press("Back to the logbook", "Close");
      }

      await page.press(`Pack for day ${day + 1}`, "Yes");
      await page.shows(".news p", `Day ${day + 1} begun`);
      if (day === 1) firstTap = await tapTime(page);
    }
  });

  await visit("The first phone hands over, after a restart", async (page) => {
    await expectWholeLogbook(page, texts);
    await page.press("Hand over");
    await page.shows("dialog dialog .contents > h2", "Hand over");
    handover = await page.run(copyText);
    console.log(`The handover has ${handover.length} characters.`);
    assert.ok(handover.length < 65_000, "README.md gives a smaller size");
  });

  await visit("The second phone takes over", async (page) => {
    await page.press("Take over");
    await page.until(true, paste, handover);
    await page.press("Read the text", "Take it over", "Yes");
    await page.shows(".news p", `Took over from day ${days}`);
    await expectWholeLogbook(page, texts);
    await page.press("Close");
    const lastTap = await tapTime(page);
    console.log(`A tap took ${firstTap.toFixed(1)} ms on day 2, and ${lastTap.toFixed(1)} ms now.`);
    assert.ok(lastTap < firstTap + 16, "a tap takes a whole frame longer");
    await page.shows(".unsaved");

    await page.run(saveTrip, heaviestPitch());
    await page.shows(".tally b", "0", "0", "0");
    await page.press("Rig as before");
    const start = Date.now();
    await page.press("Yes");
    await page.shows(".tally b", "999", "999", "999");
    console.log(`Rigging 40 ropes and 2,997 pieces as before took ${Date.now() - start} ms at most.`);
    await page.shows("main .drop", "0 m");
    await page.press("Undo");
    await page.shows(".tally b", "0", "0", "0");
  }, { phone: "second" });
} finally {
  cleanUp();
}
