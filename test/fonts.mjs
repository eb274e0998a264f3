#!/usr/bin/env node
// Checks that the message box can be read and typed in when the browser's default font is large.
import assert from "node:assert/strict";
import { openCard } from "./support/cards.mjs";
import { withTab } from "./support/chromium.mjs";
import { element, nextFrame, overflowsSideways } from "./support/page.mjs";

// What's wrong with the way that the box and its label show.
function faults() {
  const box = element("#message");
  const words = new Range();
  words.selectNode(box.labels[0].firstChild);
  const label = words.getBoundingClientRect(), field = box.getBoundingClientRect();
  const card = element("main").getBoundingClientRect();
  const checks = {
    "the label is cut off": label.left < card.left || label.right > card.right,
    "the box is cut off": field.left < card.left || field.right > card.right,
    "the message is cut off": box.scrollWidth > box.clientWidth || box.scrollHeight > box.clientHeight,
    "the page is too wide": overflowsSideways(),
  };
  return Object.keys(checks).filter((name) => checks[name]);
}

await withTab(process.env.SITE, async (tab) => {
  await tab.reduceMotion();
  for (const size of [24, 20]) {
    await tab.setFontSize(size);
    for (const [width, height] of [[1366, 650], [1100, 700], [1280, 720], [1536, 730], [390, 800]]) {
      const where = `with a ${size} px font at ${width} by ${height}`;
      await tab.resize(width, height);
      await openCard(tab, { message: "" });
      await tab.insertLetters("hello");
      await tab.run(nextFrame);
      const bars = await tab.run(() => element("#ocean").ariaLabel);
      assert.equal(bars, "Monkey bars that read: HELLO", where);

      await openCard(tab, { message: "see you in june" });
      assert.deepEqual(await tab.run(faults), [], where);
    }
  }

  // The window's height limits the card's width, so a low one is the harder.
  const widths = [390, 430, 520, 521, 720, 1040, 1041, 1100, 1200, 1300, 1400, 1500, 1700, 2560];
  const found = [];
  await openCard(tab, { message: "see you in june" });
  for (let size = 16; size <= 24; size++) {
    await tab.setFontSize(size);
    for (const width of widths) {
      for (const height of [375, 760, 830, 900, 1400]) {
        await tab.resize(width, height);
        await tab.run(nextFrame);
        const where = `${size} px font, ${width} by ${height}`;
        found.push(...(await tab.run(faults)).map((fault) => `${where}: ${fault}`));
      }
    }
  }
  assert.deepEqual(found, []);
});
