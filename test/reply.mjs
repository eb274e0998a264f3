#!/usr/bin/env node
// Double-clicks Reply in real time. The form opens between the two clicks, and so the second falls
// on whatever has taken Reply's place.
import assert from "node:assert/strict";
import { readFileSync } from "node:fs";
import { setTimeout as sleep } from "node:timers/promises";
import { birthday, openDelivered } from "./support/cards.mjs";
import { withTab } from "./support/chromium.mjs";
import { button, element, elements, nextFrame, waitFor } from "./support/page.mjs";

// Scrolls to a button, and gives a point that's this part of the way across it.
async function pointOn(name, across = 0.5) {
  const target = await waitFor(() => button(name));
  target.scrollIntoView({ block: "nearest" });
  const { x, y, width, height } = target.getBoundingClientRect();
  return [x + width * across, y + height / 2];
}

async function readForm() {
  await nextFrame();
  await nextFrame();
  return {
    focus: document.activeElement.id,
    message: element("#message").value,
    announcement: element(".announcements").textContent,
    notices: element(".toasts")?.textContent ?? "",
  };
}

async function dedicationAfterBack() {
  history.back();
  return (await waitFor(() => element(".dedication"), 300)).textContent;
}

// All that a stray click could change.
function readControls() {
  return {
    address: location.href,
    buttons: elements("button").map((each) => [each.ariaLabel, each.ariaPressed]),
    chartWidth: element("#ocean").getBoundingClientRect().width,
    selection: `${getSelection()}`,
  };
}

// Wherever Reply is, and whatever takes its place, a second press changes nothing.
async function expectDoubleIsSingle(tab, press) {
  const afterPresses = async (across, gap) => {
    await openDelivered(tab, birthday);
    const [x, y] = await tab.run(pointOn, "Reply", across);
    await Promise.all([press(x, y, 1), sleep(gap)]);

    // A hand drifts a little.
    if (gap !== undefined) await press(x + 3, y - 3, 2);
    await sleep(100);
    return [await tab.run(readForm), await tab.run(readControls), await tab.run(dedicationAfterBack)];
  };

  for (const [width, height] of [[1280, 800], [390, 800], [667, 375], [844, 390], [1024, 700]]) {
    await tab.resize(width, height);
    const single = await afterPresses(0.5);
    assert.equal(single[0].focus, "message");
    for (const [across, gap] of [[0.1, 0], [0.5, 150], [0.9, 300]]) {
      console.log(`${width} by ${height}, ${across} of the way across, ${gap} ms apart`);
      assert.deepEqual(await afterPresses(across, gap), single);
    }
  }
}

await withTab(process.env.SITE, async (tab) => {
  for (const width of [1280, 390]) {
    for (const gap of [100, 250]) {
      console.log(`${width} by 800, ${gap} ms apart`);
      await tab.resize(width, 800);
      await openDelivered(tab, birthday);
      const [x, y] = await tab.run(pointOn, "Reply");
      await Promise.all([tab.click(x, y), sleep(gap)]);
      await tab.click(x, y, 2);
      await tab.pressKeys("thank you");
      assert.deepEqual(await tab.run(readForm), {
        focus: "message",
        message: "thank you",
        announcement: "Type 28 more letters to reach Måløy.",
        notices: "",
      });

      const save = await tab.run(pointOn, "Save poster");
      const [file] = await Promise.all([tab.nextDownload(), tab.click(...save)]);
      assert.match(readFileSync(file, "utf8"), /Ocean: THANK YOU<.*>For Ana, from Grandma</s);
      assert.equal(await tab.run(dedicationAfterBack), "For Grandma, from Ana");
    }
  }

  // Save poster takes Reply's place, and a later click there works even with nothing typed.
  await tab.resize(1280, 800);
  await openDelivered(tab, birthday);
  const spot = await tab.run(pointOn, "Reply");
  await tab.click(...spot);
  await tab.run(readForm);
  await tab.run(() => new Promise((done) => setTimeout(done, 700)));
  await tab.click(...spot);
  assert.match((await tab.run(readForm)).notices, /Your poster is ready/);

  await expectDoubleIsSingle(tab, tab.click);
  await tab.useTouch();
  await expectDoubleIsSingle(tab, tab.tap);
});
