#!/usr/bin/env node
// Packs a bundle in the built site, on an island that nearly fills the browser's storage.
import assert from "node:assert/strict";
import { start } from "./support/chromium.mjs";
import { readSample, timed } from "./support/steps.mjs";

const save = JSON.parse(readSample("older_save.json"));
const { island } = save;
const { passports } = island.register;
const [wild] = passports;
const friend = (last) => ({ first: 0, middle: 0, last });

function addToTin(passport) {
  island.tin.push(passports.push({ ...wild, generation: 1, ...passport }) - 1);
}

// Each gift is the first wild plant with some other genes, which are given as [feature, rank].
function addGift(...genes) {
  const pairs = [...wild.genome.pairs];
  for (const [feature, rank] of genes) pairs[feature] = { shown: rank, hidden: rank };
  addToTin({ genome: { pairs }, origin: passports.find((it) => it.origin.arrived).origin });
}

island.tin = [];
const bred = passports.find((it) => it.origin.bred);
for (let i = 0; i < 19_000; i++) addToTin(bred);

// These rows are always at the top and can never be spared, so every round passes over them all.
for (const rank of [1, 3, 4, 5]) addGift([0, rank], [1, rank === 4 ? 0 : rank]);
for (const rank of [0, 1, 3, 4, 5]) addGift([2, rank], [3, rank]);

// Each of these has a twin, and needs a round of its own.
for (const gene of [[4, 1], [4, 2], [4, 3], [4, 4], [4, 5], [5, 0], [5, 1], [5, 3], [5, 4]]) {
  addGift(gene);
  addGift(gene);
}

island.board = {
  pins: Array.from({ length: 30 }, (_, last) => ({ list: { isle: friend(last), day: 1, ticks: Array(36).fill(true) } })),
};

const browser = await start("largest");
const tab = await browser.open();
await tab.choose(JSON.stringify(save));
await timed(`Opening the barrel, with ${JSON.stringify(save).length} bytes saved`, async () => {
  await tab.click("Barrel");
  await tab.until(`document.querySelector(".pinboard select")`);
});
await timed("Choosing a friend", async () => {
  await tab.run(`{
    const select = document.querySelector(".pinboard select");
    select.value = "Little Gannet Isle";
    select.dispatchEvent(new Event("change", { bubbles: true }));
  }`);
  await tab.shows(".outgoing h3", "For Little Gannet Isle");
});
await timed("Packing", async () => {
  await tab.click("Pack a bundle");
  await tab.until(`document.querySelector(".held-back")`);
});
await timed("Posting", async () => {
  await tab.click("Post 11 parcels");
  await tab.until(`document.querySelectorAll(".bundled .code").length === 11`);
});

// Every form is sent, but for the 18 that are held back.
assert.equal(await tab.run(`document.querySelectorAll(".sent .form").length`), 18);
assert.equal(await tab.run(`document.querySelectorAll(".ready .form").length`), 18);
await browser.kill();
