// Steps that several scripts take.
import { readFileSync } from "node:fs";

// Returns the text of a save or a copy that an older page wrote.
export function readSample(name) {
  return readFileSync(new URL(`../../site/src/${name}`, import.meta.url), "utf8");
}

// Sleeps from one day to another, and waits to see each morning.
export async function sleepUntil(tab, today, last) {
  for (let day = today + 1; day <= last; day++) {
    await tab.click("Sleep");
    await tab.shows(".day", `Day ${day}`);
  }
}

export async function timed(what, step) {
  const began = Date.now();
  await step();
  console.log(`${what}: ${Date.now() - began} ms`);
}
