#!/usr/bin/env node
// However a day begins, no message is left over its controls. A page test can't make the clipboard
// refuse, or keep it waiting.
import { setTimeout as sleep } from "node:timers/promises";
import { eventually, test } from "./chromium.mjs";

const messages = ".toast, #notices p";

// These run in the page, before the day ends.
const troubles = {
  "a link that's copied": () => { navigator.clipboard.writeText = async () => {}; },
  "a link that isn't": () => { navigator.clipboard.writeText = () => Promise.reject(new Error()); },
  "a link that's refused late": () => {
    navigator.clipboard.writeText = () => new Promise((_, reject) => { window.refuse = reject; });
  },
  "a best that can't be saved": () => {
    Storage.prototype.setItem = () => { throw new DOMException("Full", "QuotaExceededError"); };
  },
};

const beginnings = [
  ["Another day", "Start anyway"],
  ["Change the rain", "Start the day", "Start anyway"],
  ["Change the rain", "Pick up your day"],
];

for (const [title, trouble] of Object.entries(troubles)) {
  await test(title, async (browser) => {
    const other = await browser.open();
    await other.click("Start the day");
    const tab = await browser.open();
    await other.shows("dialog h2", ["Rain stopped play"]);
    await tab.click("Start the day");
    await tab.click("Start anyway");
    await tab.run(trouble);

    for (const buttons of beginnings) {
      await tab.play(75);
      await other.click("Carry on");
      await other.click("Pause");
      await tab.click("Share");
      await eventually("something to close", () => tab.run((messages) =>
        Boolean(window.refuse ?? document.querySelector(messages)), messages), true);

      for (const button of buttons) await tab.click(button);
      await tab.shows(".clock", ["8:00 am"]);
      await tab.run(() => { window.refuse?.(); delete window.refuse; });
      await sleep(300);
      await eventually(`after ${buttons.join(", ")}`, () => tab.texts(messages), [], 0);
    }
  });
}
