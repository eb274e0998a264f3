#!/usr/bin/env node
// Saves posters with awkward names or a cut message, and measures their lettering as Chromium draws it.
import assert from "node:assert/strict";
import { openPoster } from "./support/cards.mjs";
import { withTab } from "./support/chromium.mjs";

const both = (name) => [name, name, `For ${name}, from ${name}`];
const cards = [
  ["south_america", "asia", "", "", "For you"],
  ["asia", "north_america", "A\0\nB", "   ", "From A B"],
  ["europe", "oceania", "  Zoë   O'Neil ", `<b>&"李"</b>`, `For <b>&"李"</b>, from Zoë O'Neil`],
  ["oceania", "antarctica", "a\uffffb\u202ec", "</text><script>", "For </text><script>, from a b c"],
  ["antarctica", "africa", ...both("W".repeat(24))],
  ["africa", "south_america", ...both("⸻‱﷽".repeat(8))],
  ["north_america", "europe", ...both("🐋".repeat(12))],
  ["europe", "asia", ...both("جدتي العزيزة")],
];

function measure() {
  const poster = document.documentElement;
  const toSheet = poster.getScreenCTM().inverse();
  const box = (element) => {
    const { left, top, right, bottom } = element.getBoundingClientRect();
    const [from, to] = [[left, top], [right, bottom]]
      .map(([x, y]) => new DOMPoint(x, y).matrixTransform(toSheet));
    return { left: from.x, top: from.y, right: to.x, bottom: to.y };
  };
  const find = (selector) => poster.querySelector(`:scope > ${selector}`);
  const dedication = find("[data-name=dedication] text");
  return {
    text: dedication.textContent,
    dedication: box(dedication),
    banner: box(find("[data-name=heading] [fill='#e5281e']")),
    continents: box(find("[data-name=continents]")),
    arrow: box(find("[data-name=arrow]")),
    chart: box(find("[data-name=border]")),
    verdict: find("[data-name=footer] text").textContent,
    footer: box(find("[data-name=footer]")),
  };
}

await withTab(process.env.SITE, async (tab) => {
  await tab.resize(1200, 1580);
  for (const [from, to, sender, recipient, expected] of cards) {
    console.log(`${from} to ${to}: ${expected}`);
    await openPoster(tab, { from, to, sender, recipient, message: "hi" });
    const { text, dedication, banner, continents, arrow, chart } = await tab.run(measure);
    assert.equal(text, expected);
    assert.ok(chart.left - 5 < dedication.left && dedication.right < chart.right + 5, "it's too wide");
    assert.ok(banner.bottom < dedication.top, "it touches the banner");
    assert.ok(dedication.bottom < Math.min(arrow.top, continents.top), "it touches the continents");
    assert.ok(Math.abs(continents.left + continents.right - 1200) < 4, "they aren't centred");
  }

  for (const isHurried of [false, true]) {
    await openPoster(tab, { message: ".".repeat(81) }, { isHurried });
    const { verdict, footer, chart } = await tab.run(measure);
    assert.equal(verdict, "15 letters required. 80 supplied. The rest did not travel.");
    assert.ok(chart.left < footer.left && footer.right < chart.right, "the footer is too wide");
  }
});
