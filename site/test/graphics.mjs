#!/usr/bin/env node
// A picture has to come back by itself, as it was, after the browser resets its graphics.
import { setTimeout as sleep } from "node:timers/promises";
import { eventually, test } from "./chromium.mjs";

// With these, canvases are drawn on a GPU, though it's one in software.
const flags = [
  "--enable-gpu", "--use-angle=swiftshader", "--enable-unsafe-swiftshader",
  "--ignore-gpu-blocklist", "--enable-gpu-rasterization",
];

// A digest of each canvas on the page. It reads a copy, since Chromium takes a canvas off the GPU
// once it has been read a few times.
function pictures(tab) {
  return tab.run(() => Promise.all([...document.querySelectorAll("canvas")].map(async (canvas) => {
    const pen = new OffscreenCanvas(canvas.width, canvas.height).getContext("2d");
    pen.drawImage(canvas, 0, 0);
    const { data } = pen.getImageData(0, 0, canvas.width, canvas.height);
    return data.some(Boolean) ? new Uint8Array(await crypto.subtle.digest("SHA-1", data)).toHex() : "blank";
  })));
}

async function outlastsReset(browser, tab, { isHidden = false } = {}) {
  await eventually("drawn", async () => (await pictures(tab)).includes("blank"), false);
  await sleep(300);
  const before = await pictures(tab);
  await tab.run(() => {
    window.restored = 0;
    for (const canvas of document.querySelectorAll("canvas")) {
      canvas.addEventListener("contextrestored", () => restored++, { once: true });
    }
  });

  if (isHidden) await browser.open();
  await browser.send("Browser.crashGpuProcess");
  if (isHidden) {
    await sleep(2000);
    await tab.send("Page.bringToFront");
  }

  await eventually("canvases restored", () => tab.run(() => restored), before.length);
  await eventually("pictures", () => pictures(tab), before, 2000);
}

async function openPaper(browser) {
  const tab = await browser.open();
  await tab.click("Start the day");
  await tab.play(75);
  return tab;
}

await test("tonight's paper, with its replay stopped at noon", async (browser) => {
  const tab = await openPaper(browser);
  await tab.run(() => {
    const slider = document.querySelector(".transport input");
    slider.value = 240;
    slider.dispatchEvent(new Event("input", { bubbles: true }));
  });
  await tab.shows(".transport time", ["12:00 pm"]);
  await outlastsReset(browser, tab);
}, flags);

await test("the almanac, and then an old paper in a hidden tab", async (browser) => {
  const tab = await openPaper(browser);
  await tab.click("Almanac");
  await outlastsReset(browser, tab);
  await tab.run(() => document.querySelector("#day-1").click());
  await tab.shows(".edition", ["Day 1, from your almanac"]);
  await outlastsReset(browser, tab, { isHidden: true });
}, flags);

for (const buttons of [[], ["Start the day"], ["Start the day", "Pause"]]) {
  await test(`the window, after pressing ${buttons.at(-1) ?? "nothing"}`, async (browser) => {
    const tab = await browser.open();
    for (const button of buttons) await tab.click(button);
    await outlastsReset(browser, tab);
  }, flags);
}
