#!/usr/bin/env node
// Presses Copy link in a browser that refuses the clipboard, which a page test's never does.
import assert from "node:assert/strict";
import { setTimeout as sleep } from "node:timers/promises";
import { openCard } from "./support/cards.mjs";
import { withTab } from "./support/chromium.mjs";
import { element, press, waitFor } from "./support/page.mjs";

// Each notice is a line, and so is the button that closes it.
const notices = () => element(".toasts").innerText.trim().split("\n");

await withTab(process.env.SITE, async (tab) => {
  await tab.refuseClipboard();
  await openCard(tab, { message: "hi" });
  await tab.run(press, "Copy link");
  await tab.run(() => waitFor(() => element(".toasts")?.innerText.trim()));

  const origin = await tab.run(() => location.origin);
  const link = `${origin}/?from=north_america&to=europe&sender=&recipient=&message=hi&view=card`;
  const expected = [`This browser wouldn't copy the link. Here it is: ${link}`, "×"];
  assert.deepEqual(await tab.run(notices), expected);
  await sleep(15_000);
  assert.deepEqual(await tab.run(notices), expected, "the notice has gone");
});
