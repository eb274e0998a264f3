#!/usr/bin/env node
// Checks that someone with only a keyboard can see where it is.
import assert from "node:assert/strict";
import { openCard } from "./support/cards.mjs";
import { withTab } from "./support/chromium.mjs";
import { elements, waitFor } from "./support/page.mjs";

// Waits for any fade to end.
const settle = () => waitFor(() => document.getAnimations().length === 0);

function focusedName() {
  const control = document.activeElement;
  if (control === document.body) return null;
  return control.ariaLabel ?? (control.labels?.[0]?.firstChild ?? control).textContent;
}

// How many pixels plainly differ between two screenshots.
async function pixelsChanged(...screenshots) {
  const [before, after] = await Promise.all(screenshots.map(async (png) => {
    const bytes = Uint8Array.from(atob(png), (byte) => byte.charCodeAt(0));
    const picture = await createImageBitmap(new Blob([bytes]));
    const pen = new OffscreenCanvas(picture.width, picture.height).getContext("2d");
    pen.drawImage(picture, 0, 0);
    return pen.getImageData(0, 0, picture.width, picture.height).data;
  }));

  let count = 0;
  for (let i = 0; i < before.length; i += 4) {
    if ([i, i + 1, i + 2].some((at) => Math.abs(before[at] - after[at]) > 80)) count++;
  }
  return count;
}

await withTab(process.env.SITE, async (tab) => {
  // Nothing may move or scroll, so that only the focus changes the picture.
  await tab.reduceMotion();
  await tab.resize(1100, 900);
  await openCard(tab);
  await tab.run(settle);
  await tab.run(() => document.activeElement.blur());
  await tab.run(settle);
  const unfocused = await tab.screenshot();

  const reached = new Set(), unmarked = new Set();
  for (let presses = 0; presses < 20; presses++) {
    await tab.pressTab();
    await tab.run(settle);
    const name = await tab.run(focusedName);
    if (name === null) continue;
    reached.add(name);
    if (await tab.run(pixelsChanged, unfocused, await tab.screenshot()) < 100) unmarked.add(name);
  }

  const controls = await tab.run(() => elements("button, input, select").length);
  assert.ok(reached.has("Chart of the crossing"));
  assert.equal(reached.size, controls + 1, "Tab doesn't reach every control");
  assert.deepEqual([...unmarked], [], "these don't show that they have the focus");
});
