import assert from "node:assert/strict";
import { pathToFileURL } from "node:url";

async function pressSave() {
  const find = () =>
    [...document.querySelectorAll("button")].find((each) => each.textContent === "Save poster");
  while (!find()) await new Promise(requestAnimationFrame);
  find().click();
}

// Saves the poster of the card that has these in its address, and opens the saved file.
export async function openPoster(tab, card) {
  await tab.visit(`/?${new URLSearchParams(card)}`);
  const [file] = await Promise.all([tab.nextDownload(), tab.run(pressSave)]);
  await tab.visit(pathToFileURL(file));
  assert.equal(await tab.run(() => document.querySelectorAll("parsererror").length), 0);
  assert.equal(await tab.run(() => document.scripts.length), 0);
}
