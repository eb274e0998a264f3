#!/usr/bin/env node
// Watches every frame that Chromium draws while she's followed. A page test has its own clock, and
// would miss a view that's a frame late, or that a CSS transition holds back.
import assert from "node:assert/strict";
import { openCard } from "./support/cards.mjs";
import { withTab } from "./support/chromium.mjs";
import { element, elements, nextFrame, press } from "./support/page.mjs";

// Takes each step in turn, and names those after which a frame has her out of view.
async function watch() {
  const box = (part) => part.getBoundingClientRect();
  const isInView = () => {
    const frame = box(element(".zoomable-frame"));
    const parts = elements("#ocean :is([data-name=hand], [data-name=leg])");
    return element("#ocean").getScreenCTM().a * 96 >= 40 && parts.map(box).every((part) =>
      frame.left < part.left && part.right < frame.right &&
      frame.top < part.top && part.bottom < frame.bottom);
  };

  const enter = (selector, value) => {
    element(selector).value = value;
    element(selector).dispatchEvent(new Event("input", { bubbles: true }));
  };

  // A zoom button leaves its transition on.
  press("Zoom in");
  await new Promise((done) => setTimeout(done, 2000));

  const steps = {
    "following": () => press("Follow her"),
    "hurrying": () => press("Hurry, calmly"),
    "the slider's end": () => enter("[type=range]", 9999),
    "a stack of rows": () => enter("#message", "see you in june".repeat(5)),
    "a deletion": () => enter("#message", "see"),
    "starting again": () => press("Start again"),
    "another crossing": () => press("Swap continents"),
  };
  const lost = new Set();
  for (const [name, step] of Object.entries(steps)) {
    step();
    for (let frames = 0; frames < 30; frames++) {
      await nextFrame();
      if (!isInView()) lost.add(name);
    }
  }

  return [...lost];
}

await withTab(process.env.SITE, async (tab) => {
  for (const width of [390, 1280]) {
    await tab.resize(width, 800);
    await openCard(tab, { message: "see you in june" });
    assert.deepEqual(await tab.run(watch), [], `she's out of view at ${width} px`);
  }
});
