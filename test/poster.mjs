#!/usr/bin/env node
// Saves posters from the built site, and plays each saved file in Chromium.
import assert from "node:assert/strict";
import { openPoster } from "./support/cards.mjs";
import { withTab } from "./support/chromium.mjs";
import {
  firstAndLastScenes, loopDrift, playsUnasked, stillDrift, watchHands,
} from "./support/watching.mjs";

// The gate that she's holding is 0 for the near one, 1 for the far one, and -1 for neither.
const waiting = { gate: 0, hasCoat: true, hasVest: false };
const dangling = { gate: -1, hasCoat: true, hasVest: true };
const arrived = { gate: 1, hasCoat: false, hasVest: false };

const cards = [
  ["north_america", "europe", "", waiting],
  ["asia", "south_america", "hi", dangling],
  ["europe", "africa", "miss u mum", dangling], // One letter short.
  ["europe", "africa", "miss u mum!", arrived],
  ["oceania", "antarctica", `"tea" & cake?`, arrived], // An arch.
  ["asia", "europe", "i will be a little late, i fear", arrived], // Rows.
  ["europe", "africa", "hi grandmother", arrived], // A split word.
];

await withTab(process.env.SITE, async (tab) => {
  for (const [from, to, message, ending] of cards) {
    console.log(`${from} to ${to}: ${message}`);
    await openPoster(tab, { from, to, message, sender: "Zoë O'Neil", recipient: `<b>&"李"</b>` });
    assert.ok(await tab.run(playsUnasked));

    const { lettingGo, strayPaint, paintings } = await tab.run(watchHands);
    assert.deepEqual(lettingGo, [], "she has no hand on a rung");
    assert.deepEqual(strayPaint, [], "a stroke is coloured out of her reach");
    assert.equal(paintings > 0, message !== "");

    const [start, end] = await tab.run(firstAndLastScenes);
    assert.deepEqual(start, { ...waiting, paint: start.paint.map(() => 0) });
    assert.deepEqual(end, { ...ending, paint: start.paint.map(() => 1) });

    const offLoop = await tab.run(loopDrift);
    assert.ok(offLoop < 0.05, `a later loop is ${offLoop} off the first`);
    const offFrame = await tab.run(stillDrift);
    assert.ok(offFrame < 0.05, `the still picture is ${offFrame} off its frame`);
  }
});
