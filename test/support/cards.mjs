// Opens cards and their posters. A card is given as the values in its address.
import assert from "node:assert/strict";
import { pathToFileURL } from "node:url";
import { element, elements, press, waitFor } from "./page.mjs";
import * as watching from "./watching.mjs";

export const birthday = {
  from: "europe", to: "oceania", sender: "Ana", recipient: "Grandma",
  message: "Happy birthday Grandma, I miss you so much",
};

// Returns once the card is drawn.
export async function openCard(tab, card = {}) {
  await tab.visit(`/?${new URLSearchParams(card)}`);
  await tab.run(() => waitFor(() => element("#ocean") !== null));
}

export const openDelivered = (tab, card) => openCard(tab, { view: "card", ...card });

// Saves the card's poster, and opens the saved file, ready for watching.mjs's questions.
export async function openPoster(tab, card, { isHurried = false } = {}) {
  await openCard(tab, card);
  if (isHurried) await tab.run(press, "Hurry, calmly");
  const [file] = await Promise.all([tab.nextDownload(), tab.run(press, "Save poster")]);
  await tab.visit(pathToFileURL(file));
  await tab.define(watching);
  assert.equal(await tab.run(() => elements("parsererror").length), 0);
  assert.equal(await tab.run(() => document.scripts.length), 0);
}
