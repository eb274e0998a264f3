#!/usr/bin/env node
// Opens delivered cards in windows of every shape that's wider than it's tall, and checks what their
// reader can see without scrolling, and that a finger can scroll to the rest.
import assert from "node:assert/strict";
import { birthday, openDelivered } from "./support/cards.mjs";
import { withTab } from "./support/chromium.mjs";
import { button, element, elements, nextFrame, overflowsSideways } from "./support/page.mjs";

const named = (name) => ({ sender: name, recipient: name, message: "W".repeat(81) });
const cards = {
  "no names": { message: "i" },
  "a birthday": birthday,
  "all Ws": named("W".repeat(24)),
  "the widest characters": { ...named("⸻﷽".repeat(12)), isStretched: true },
};

// These include both sides of each size at which the layout changes.
const widths = [667, 720, 721, 844, 932, 1024, 1040, 1041, 1280, 1366, 1920, 3440];
const heights = [375, 390, 430, 520, 650, 699, 700, 743, 800, 1039, 1440];
const windows = widths.flatMap((width) =>
  [...heights, width - 1].filter((height) => height < width).map((height) => [width, height]));

// The names of the parts that are wholly in the window, with nothing over them or cutting them off.
async function partsShowing() {
  await nextFrame();
  const parts = {
    "the chart": element(".zoomable-frame"),
    "the print": element(".print"),
    "the announcement": element(".announcements"),
    "the last caption": element(".insets li:last-child p"),
    "Follow her": button("Follow her"),
    "Reply": button("Reply"),
  };
  return Object.keys(parts).filter((name) => {
    const { left, top, right, bottom } = parts[name].getBoundingClientRect();
    return 0 <= left && right <= innerWidth && 0 <= top && bottom <= innerHeight &&
      [[left + 8, top + 4], [right - 8, bottom - 4]]
        .every(([x, y]) => parts[name].contains(document.elementFromPoint(x, y)));
  });
}

// Some fonts draw a character as wide as ten letters, and this machine may have none of those.
function stretchNames() {
  for (const words of elements(".dedication, .announcements")) {
    words.style.letterSpacing = "8em";
  }
}

async function open(tab, { isStretched, ...card }) {
  await openDelivered(tab, card);
  if (isStretched) await tab.run(stretchNames);
}

async function faultsInEveryWindow(tab) {
  const faults = [];
  for (const [title, card] of Object.entries(cards)) {
    await open(tab, card);
    for (const [width, height] of windows) {
      await tab.resize(width, height);
      const isPhone = width <= 932 && height <= 430;
      const needed = isPhone ? ["the chart", "the print", "Follow her", "Reply"] : ["the chart"];
      const showing = await tab.run(partsShowing);
      const found = needed.filter((name) => !showing.includes(name)).map((name) => `${name} is cut off`);
      if (await tab.run(overflowsSideways)) found.push("it's too wide");
      faults.push(...found.map((fault) => `${title} at ${width} by ${height}: ${fault}`));
    }
  }
  return faults;
}

await withTab(process.env.SITE, async (tab) => {
  // Each card then shows its ending.
  await tab.reduceMotion();
  assert.deepEqual(await faultsInEveryWindow(tab), [], "with a mouse");
  await tab.useTouch();
  assert.deepEqual(await faultsInEveryWindow(tab), [], "with a touch screen");

  await tab.resize(390, 800);
  await open(tab, cards["all Ws"]);
  assert.ok((await tab.run(partsShowing)).includes("Reply"), "an upright phone hides Reply");
  await open(tab, cards["the widest characters"]);
  assert.ok((await tab.run(partsShowing)).includes("the chart"), "an upright phone hides her");

  for (const [width, height] of [[667, 375], [932, 430]]) {
    await tab.resize(width, height);
    await open(tab, cards["all Ws"]);
    const seen = new Set();
    for (let swipes = 0; swipes < 12; swipes++) {
      const showing = await tab.run(partsShowing);
      assert.ok(showing.includes("the chart"), "scrolling hides her");
      for (const name of showing) seen.add(name);
      await tab.swipeUp(width - 120, 150, 100);
    }
    assert.ok(seen.has("the announcement") && seen.has("the last caption"), "swiping doesn't scroll");
  }
});
