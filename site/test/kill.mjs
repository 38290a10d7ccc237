#!/usr/bin/env node
// What the page has shown as saved has to outlast a browser that's killed.
import { setTimeout as sleep } from "node:timers/promises";
import { test } from "./chromium.mjs";

// Plays the rest of a dealt day, and gives its storm and both errors as its paper has them.
async function finish(tab, seconds) {
  await tab.play(seconds + 3);
  const [masthead] = await tab.texts(".masthead span");
  const [player, forecaster] = (await tab.texts(".figures dt + dd")).map((text) => text.split(" ")[0]);
  return { storm: masthead.split(" ").at(-1), player, forecaster };
}

async function killAndReturn(browser) {
  await sleep(1000);
  await browser.kill();
  return browser.open();
}

async function hasBest(tab, error) {
  await tab.shows(".best", [`Your best: ${error} points out`]);
  await tab.shows(".offer", []);
}

// The days are newest first, down to day 1.
async function hasDays(tab, days) {
  await tab.click("Almanac");
  await tab.shows(".days tbody tr > :nth-child(-n + 4)",
    days.flatMap((day, i) => [`Day ${days.length - i}`, day.storm, day.player, day.forecaster]));
}

// Leaves a day and a best on disk, as the page saved them before they could outlast a kill.
async function saveEarlierDay(browser) {
  const tab = await browser.open();
  await tab.run(() => {
    const entry = { seed: 1381063, needles: Array(720).fill(50) };
    localStorage["almanac/downpour/1/1381063"] = JSON.stringify(entry);
    localStorage.bests = JSON.stringify({ errors: { downpour: 900 } });
  });
  await browser.close();
  return { storm: "1381063", player: "26.2", forecaster: "9.5" };
}

await test("a day that was never paused", async (browser) => {
  let tab = await browser.open();
  await tab.click("Start the day");
  const day = await finish(tab, 72);
  tab = await killAndReturn(browser);
  await hasBest(tab, day.player);
  await hasDays(tab, [day]);
});

await test("a day whose pause is already on disk", async (browser) => {
  let tab = await browser.open();
  await tab.click("Start the day");
  await tab.play(60);
  await tab.click("Pause");
  await browser.close();
  tab = await browser.open();
  await tab.click("Pick up your day");
  await tab.click("Carry on");
  const day = await finish(tab, 12);
  tab = await killAndReturn(browser);
  await hasBest(tab, day.player);
  await hasDays(tab, [day]);
});

await test("a new best beside an earlier day, and then a clearing", async (browser) => {
  const earlier = await saveEarlierDay(browser);
  let tab = await browser.open();
  await tab.click("Start the day");
  const day = await finish(tab, 72);
  await tab.shows(".figures .badge", ["New best"]);
  tab = await killAndReturn(browser);
  await hasBest(tab, day.player);
  await hasDays(tab, [day, earlier]);

  await tab.click("Clear this almanac");
  await tab.click("Clear it");
  tab = await killAndReturn(browser);
  await hasBest(tab, day.player);
  await hasDays(tab, []);
  await tab.shows(".clear", []);
});

await test("a paper says so if the browser can't write to its disk", async (browser) => {
  const tab = await browser.open();
  const origin = await tab.run(() => location.origin);
  await tab.send("Storage.overrideQuotaForOrigin", { origin, quotaSize: 1 });
  await tab.click("Start the day");
  await finish(tab, 72);
  await tab.shows(".lost-notice", ["This browser couldn’t write to its disk, so the day and its best may not last."]);

  await tab.send("Storage.overrideQuotaForOrigin", { origin });
  await tab.click("Another day");
  await finish(tab, 72);
  await sleep(1000);
  await tab.shows(".lost-notice", []);
});
