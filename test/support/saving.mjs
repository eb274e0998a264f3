import assert from "node:assert/strict";
import { pathToFileURL } from "node:url";

async function press(name) {
  const find = () =>
    [...document.querySelectorAll("button")].find((each) => each.textContent === name);
  while (!find()) await new Promise(requestAnimationFrame);
  find().click();
}

// Saves the poster of the card that has these in its address, and opens the saved file.
export async function openPoster(tab, card, { isHurried = false } = {}) {
  await tab.visit(`/?${new URLSearchParams(card)}`);
  if (isHurried) await tab.run(press, "Hurry, calmly");
  const [file] = await Promise.all([tab.nextDownload(), tab.run(press, "Save poster")]);
  await tab.visit(pathToFileURL(file));
  assert.equal(await tab.run(() => document.querySelectorAll("parsererror").length), 0);
  assert.equal(await tab.run(() => document.scripts.length), 0);
}
