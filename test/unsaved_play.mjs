#!/usr/bin/env node
// Plays the built site in a browser whose storage really is full, and in one that blocks it.
import assert from "node:assert/strict";
import { start } from "./support/chromium.mjs";
import { sleepUntil } from "./support/steps.mjs";

const isWarning = (tab) => tab.run(`!!document.querySelector(".unsaved")`);

const browser = await start("unsaved");
const full = await browser.open();
await full.click("Settle here");
await full.run(`
  for (let size = 1 << 23, filler = ""; size >= 1; size /= 2) {
    try {
      localStorage.setItem("filler", filler + "x".repeat(size));
      filler += "x".repeat(size);
    } catch {}
  }
`);
assert.equal(await isWarning(full), false);
await full.click("Sow No. 1");
await sleepUntil(full, 1, 2);
assert.equal(await isWarning(full), true);
await full.run(`localStorage.removeItem("filler")`);
await sleepUntil(full, 2, 3);
assert.equal(await isWarning(full), false);
await (await browser.open()).shows(".day", "Day 3");

const blocked = await browser.open("/blank");
await blocked.send("Page.enable");
await blocked.send("Page.addScriptToEvaluateOnNewDocument", {
  source: `for (const name of ["localStorage", "sessionStorage", "indexedDB"]) {
    Object.defineProperty(window, name, { get() { throw new DOMException("Blocked", "SecurityError") } });
  }`,
});
await blocked.send("Page.navigate", { url: await blocked.run("location.origin") });
await blocked.click("Settle here");
for (const day of [2, 3]) {
  await sleepUntil(blocked, day - 1, day);
  assert.equal(await isWarning(blocked), true);
}

await browser.kill();
