#!/usr/bin/env node
// Watches every frame that Chromium draws while she's followed. A page test has its own clock, and
// would miss a view that's a frame late, or that a CSS transition holds back.
import assert from "node:assert/strict";
import { withTab } from "./support/chromium.mjs";

// Takes each step in turn, and names those after which a frame has her out of view.
async function watch() {
  const find = (selector) => document.querySelector(selector);
  const box = (element) => element.getBoundingClientRect();
  while (!find("#ocean")) await new Promise(requestAnimationFrame);

  // This timer comes after the frame's own callbacks, and so sees what they drew.
  const nextFrame = () => new Promise((done) => requestAnimationFrame(() => setTimeout(done)));
  const isInView = () => {
    const frame = box(find(".zoomable-frame"));
    const parts = document.querySelectorAll("#ocean :is([data-name=hand], [data-name=leg])");
    return find("#ocean").getScreenCTM().a * 96 >= 40 && [...parts].map(box).every((part) =>
      frame.left < part.left && part.right < frame.right &&
      frame.top < part.top && part.bottom < frame.bottom);
  };

  const press = (name) => [...document.querySelectorAll("button")]
    .find((button) => (button.ariaLabel ?? button.textContent) === name).click();
  const enter = (selector, value) => {
    find(selector).value = value;
    find(selector).dispatchEvent(new Event("input", { bubbles: true }));
  };

  // A zoom button leaves its transition on.
  press("Zoom in");
  await new Promise((done) => setTimeout(done, 2000));

  const steps = {
    "following": () => press("Follow her"),
    "hurrying": () => press("Hurry, calmly"),
    "the slider's end": () => enter("[type=range]", 9999),
    "a stack of rows": () => enter("#message", "see you in june".repeat(5)),
    "a deletion": () => enter("#message", "see"),
    "starting again": () => press("Start again"),
    "another crossing": () => press("Swap continents"),
  };
  const lost = new Set();
  for (const [name, step] of Object.entries(steps)) {
    step();
    for (let frames = 0; frames < 30; frames++) {
      await nextFrame();
      if (!isInView()) lost.add(name);
    }
  }

  return [...lost];
}

await withTab(process.env.SITE, async (tab) => {
  for (const width of [390, 1280]) {
    await tab.resize(width, 800);
    await tab.visit("/?message=see+you+in+june");
    assert.deepEqual(await tab.run(watch), [], `she's out of view at ${width} px`);
  }
});
