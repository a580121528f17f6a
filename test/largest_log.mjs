#!/usr/bin/env node
// Tidies the log in the built site, on an island whose log nearly fills the browser's storage.
import assert from "node:assert/strict";
import { start } from "./support/chromium.mjs";
import { readSample, timed } from "./support/steps.mjs";

const save = JSON.parse(readSample("older_copy.json"));
const { opened, posted, register } = save.island;
const [flame] = opened.entries;
const count = 5_500;

// Each gift has been opened, and then posted on from the tin.
for (let i = 0; i < count; i++) {
  const parcel = { ...flame.parcel, serial: i % 961, generation: 10 + Math.floor(i / 961) };
  const passport = register.passports.push(register.passports[flame.passport]) - 1;
  for (const ledger of [opened, posted]) ledger.entries.push({ parcel, passport, day: 1 });
}

const browser = await start("largest");
const tab = await browser.open();
await tab.choose(JSON.stringify(save));
await timed(`Opening the barrel, with ${JSON.stringify(save).length} bytes saved`, async () => {
  await tab.click("Barrel");
  await tab.until(`document.querySelector(".logbook .code")`);
});
await timed("Removing a row", async () => {
  const top = `document.querySelector(".logbook .code").textContent`;
  const code = await tab.run(top);
  await tab.click(`Remove opened seed ${code}`);
  await tab.until(`${top} !== "${code}"`);
});
await timed("Clearing", async () => {
  await tab.click("Clear the log");
  await tab.until(`document.querySelector("dialog")`);
  const question = await tab.run(`document.querySelector("dialog").textContent.replaceAll(",", "")`);
  assert.match(question, new RegExp(`${2 * count + 2} rows will go including ${count} seeds`));
  await tab.click("Clear");
  await tab.until(`document.querySelector(".logbook").textContent.includes("Nothing in the log.")`);
});

// It was saved, too.
const other = await browser.open();
await other.click("Barrel");
await other.until(`document.querySelector(".logbook")?.textContent.includes("Nothing in the log.")`);
await browser.kill();
