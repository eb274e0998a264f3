#!/usr/bin/env node
// Saves each card's poster at both paces, and plays the hurried file against the ordinary one.
import assert from "node:assert/strict";
import { birthday, openPoster } from "./support/cards.mjs";
import { withTab } from "./support/chromium.mjs";
import {
  drift, firstAndLastScenes, journeyAt, loopDrift, loopLength, playsUnasked, sideshowsAt,
  stillPicture, watchHands,
} from "./support/watching.mjs";

// Each has the time at which she gets to the end of the bars when she's hurried, and both loops.
const cards = [
  ["north_america", "europe", "", 1000, [6000, 6000]],
  ["north_america", "europe", "hi", 2500, [12_000, 12_000]],
  ["north_america", "europe", "see you in june", 10_312.5, [48_000, 18_000]],
  [birthday.from, birthday.to, birthday.message, 25_125, [108_000, 36_000]],
];

// The same moments of her wait, her crossing and her rest, for a crossing that takes this long. The
// rest has the greeter's welcome, the taking of her coat, and the vest as it appears and inflates.
const moments = (crossing) => [
  0, 820, 1000,
  ...[0.013, 0.31, 0.57, 0.993].map((part) => 1000 + part * crossing),
  ...[0, 330, 1130, 1370, 2330, 4990].map((rested) => 1000 + crossing + rested),
];
const sideshowTimes = [0, 1730, 4410, 11_020];

function assertAlike(frames, others, tolerance, what) {
  for (const [i, frame] of frames.entries()) {
    assert.equal(frame.length, others[i].length);
    const off = drift(frame, others[i]);
    assert.ok(off <= tolerance, `${what} is ${off} off at moment ${i}`);
  }
}

// What the two posters are compared by. The open one's crossing takes this long.
const measure = async (tab, crossing) => ({
  length: await tab.run(loopLength),
  scenes: await tab.run(firstAndLastScenes),
  journeys: await tab.run(journeyAt, moments(crossing)),
  shows: await tab.run(sideshowsAt, sideshowTimes),
  picture: await tab.run(stillPicture),
});

await withTab(process.env.SITE, async (tab) => {
  for (const [from, to, message, ending, loops] of cards) {
    console.log(`${from} to ${to}: ${message}`);
    const card = { ...birthday, from, to, message };
    await openPoster(tab, card);
    const ordinary = await measure(tab, 4 * (ending - 1000));

    await openPoster(tab, card, { isHurried: true });
    assert.ok(await tab.run(playsUnasked));
    const { lettingGo, strayPaint } = await tab.run(watchHands);
    assert.deepEqual(lettingGo, [], "she has no hand on a rung");
    assert.deepEqual(strayPaint, [], "a stroke is coloured out of her reach");
    const offLoop = await tab.run(loopDrift);
    assert.ok(offLoop < 0.05, `a later loop is ${offLoop} off the first`);

    const hurried = await measure(tab, ending - 1000);
    assert.deepEqual([ordinary.length, hurried.length], loops);
    assert.deepEqual(hurried.scenes, ordinary.scenes);
    assert.ok(hurried.scenes[1].paint.every((part) => part === 1), "a stroke isn't coloured");
    assertAlike(hurried.journeys, ordinary.journeys, 0.05, "her journey");
    assertAlike(hurried.shows, ordinary.shows, 0, "the whale or an inset");
    assertAlike([hurried.picture], [ordinary.picture], 0, "the still picture");
  }
});
