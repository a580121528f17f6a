#!/usr/bin/env node
// Kills a real browser two seconds after a move, and looks at what the page then comes back to.
import { setTimeout as sleep } from "node:timers/promises";
import { start } from "./support/chromium.mjs";
import { readSample, sleepUntil } from "./support/steps.mjs";

const olderSave = readSample("older_save.json");

async function openCode(tab) {
  await tab.click("Barrel");
  await tab.type("#code", "SPEM-3925-594J-3PA9");
  await tab.click("Open");
}

async function crash(browser, profile) {
  await sleep(2000);
  await browser.kill();
  return start(profile);
}

// Returns a browser that has a new island safely on its disk.
async function settled(profile) {
  const browser = await start(profile);
  const tab = await browser.open();
  await tab.click("Settle here");
  await tab.shows(".day", "Day 1");
  await browser.quit();
  return start(profile);
}

async function recentPlayComesBack(profile) {
  let browser = await settled(profile);
  let tab = await browser.open();
  await openCode(tab);
  await tab.click("To the garden");
  await sleepUntil(tab, 1, 11);
  browser = await crash(browser, profile);
  tab = await browser.open();
  await tab.shows(".day", "Day 11");
  await tab.shows(".seeds h2 small", "1 seed");
  await openCode(tab);
  await tab.shows("#refusal", "You opened this parcel on day 1, and there’s nothing left in it.");
  await browser.kill();
}

async function aNewIslandComesBack(profile) {
  let browser = await start(profile);
  let tab = await browser.open();
  await tab.click("Settle here");
  await tab.shows(".day", "Day 1");
  const name = await tab.run(`document.querySelector("h1").textContent`);
  browser = await crash(browser, profile);
  tab = await browser.open();
  await tab.shows("h1", name);
  await browser.kill();
}

// Returns a browser whose disk has an island where older pages kept it, and nothing else. The
// save is padded with this many spaces, to stand for a long game.
async function savedByAnOlderPage(profile, padding) {
  const browser = await start(profile);
  const tab = await browser.open("/blank");
  await tab.run(`localStorage["seed-barrel"] = ${JSON.stringify(olderSave)} + " ".repeat(${padding})`);
  await browser.quit();
  return start(profile);
}

// The crash also undoes the carrying over, so the next page finds the older save again. A browser
// that has crashed opens all of its tabs at once.
async function playOnAnOlderSaveComesBack(profile, padding = 0) {
  let browser = await savedByAnOlderPage(profile, padding);
  await sleepUntil(await browser.open(), 5, 11);
  browser = await crash(browser, profile);
  const tabs = await Promise.all([browser.open(), browser.open(), browser.open()]);
  for (const tab of tabs) await tab.shows(".day", "Day 11");
  await sleepUntil(tabs[0], 11, 12);
  browser = await crash(browser, profile);
  await (await browser.open()).shows(".day", "Day 12");
  await browser.kill();
}

// A browser has room for about five million characters.
const soDoesOneTooLargeToCopy = (profile) => playOnAnOlderSaveComesBack(profile, 4_000_000);

async function aLeftIslandStaysLeft(profile) {
  let browser = await savedByAnOlderPage(profile, 0);
  let tab = await browser.open();
  for (const label of ["How to play", "Leave this island for good", "Leave"]) await tab.click(label);
  await tab.shows("h1", "The Seed Barrel");
  for (let crashes = 0; crashes < 2; crashes++) {
    browser = await crash(browser, profile);
    tab = await browser.open();
    await tab.shows("h1", "The Seed Barrel");
  }

  await sleep(1000);
  await tab.shows("h1", "The Seed Barrel");
  await browser.kill();
}

// A save has the same form as a copy.
async function aRestoredIslandComesBack(profile) {
  let browser = await settled(profile);
  const tab = await browser.open();
  await tab.click("How to play");
  await tab.choose(olderSave);
  await tab.click("Restore");
  await tab.shows(".day", "Day 5");
  browser = await crash(browser, profile);
  await (await browser.open()).shows("h1", "Far Kettle Skerry");
  await browser.kill();
}

const tests = [
  recentPlayComesBack,
  aNewIslandComesBack,
  playOnAnOlderSaveComesBack,
  soDoesOneTooLargeToCopy,
  aLeftIslandStaysLeft,
  aRestoredIslandComesBack,
];

for (const test of tests) {
  try {
    await test(test.name);
    console.log(`passed: ${test.name}`);
  } catch (error) {
    console.log(`FAILED: ${test.name}: ${error.message}`);
    process.exitCode = 1;
  }
}

// A test that failed has left its browser running, which this ends.
process.exit();
