#!/usr/bin/env node
// Kills a real browser two seconds after a move, and looks at what the page then comes back to.
import { setTimeout as sleep } from "node:timers/promises";
import { start } from "./support/chromium.mjs";

async function openCode(tab) {
  await tab.click("Barrel");
  await tab.type("#code", "SPEM-3925-594J-3PA9");
  await tab.click("Open");
}

async function sleepUntil(tab, first, last) {
  for (let day = first + 1; day <= last; day++) {
    await tab.click("Sleep");
    await tab.shows(".day", `Day ${day}`);
  }
}

async function crash(browser, profile) {
  await sleep(2000);
  await browser.kill();
  return start(profile);
}

// Returns a browser that has a new island safely on its disk.
async function settled(profile) {
  const browser = await start(profile);
  const tab = await browser.open();
  await tab.click("Settle here");
  await tab.shows(".day", "Day 1");
  await browser.quit();
  return start(profile);
}

async function recentPlayComesBack(profile) {
  let browser = await settled(profile);
  let tab = await browser.open();
  await openCode(tab);
  await tab.click("To the garden");
  await sleepUntil(tab, 1, 11);
  browser = await crash(browser, profile);
  tab = await browser.open();
  await tab.shows(".day", "Day 11");
  await tab.shows(".seeds h2 small", "1 seed");
  await openCode(tab);
  await tab.shows("#refusal", "You opened this parcel on day 1, and there’s nothing left in it.");
  await browser.kill();
}

for (const test of [recentPlayComesBack]) {
  await test(test.name);
  console.log(`passed: ${test.name}`);
}
