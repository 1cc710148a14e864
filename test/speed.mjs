#!/usr/bin/env node
// Times the built site in Chromium: the codes that take longest to dig, and a save of 500 wild mines.
// A page test can't, since its clock is simulated. Each time is the least of five, so that a busy
// machine doesn't fail it.
import { drawn, withTab } from "./support/browser.mjs";
import { click } from "./support/scenes.mjs";

// To find these again, run `stet eval site/src/wild.stet --cost` on `dig_wild` of each code.
const slowestCodes = ["S-4627", "M-6180", "L-2599"];
const mostToOpen = 1000;
const mostAddedBySave = 100;

async function open(tab, code) {
  await tab.visit(`/?mine=${code}`);
  return tab.run(drawn(".chamber", 0));
}

async function timesIn(tab, code, mines) {
  const shoves = ["empty", "sand", "iron"].flatMap((ballast) =>
    [5, 20, 35, 50, 60].map((strength) => ({ strength, ballast })));
  const entries = Array.from({ length: mines }, (_, i) => [`L-${i + 1}`, { shoves, best: 15, first: 20 }]);
  const save = JSON.stringify({ attempts: Object.fromEntries(entries) });
  const least = {};
  const note = (step, ms) => (least[step] = Math.min(least[step] ?? Infinity, Math.round(ms)));
  for (let round = 0; round < 5; round++) {
    await tab.run(`localStorage.progress = ${JSON.stringify(save)}; localStorage.muted = true;`);
    note("open", await open(tab, code));
    note("shove", await click(tab, "#shove", ".rolling"));
    note("skip", await click(tab, "[aria-label=Weaker]", ".ranges"));
    note("list", await click(tab, ".level", ".mine"));
    const kept = await tab.run("return Object.keys(JSON.parse(localStorage.progress).attempts).length");
    if (kept !== mines + 1) throw new Error(`the save has ${kept} mines`);
  }

  console.log(`${code} with ${mines} mines saved, in ms:`, least);
  return least;
}

await withTab(async (tab) => {
  await open(tab, "S-1");

  // Ten mines fill the list, so any time over theirs comes from the size of the save.
  const [few, many] = [await timesIn(tab, "M-8", 10), await timesIn(tab, "M-8", 500)];
  for (const step of ["shove", "skip", "list"]) {
    if (many[step] - few[step] > mostAddedBySave) throw new Error(`500 mines slow the ${step}`);
  }

  for (const code of slowestCodes) {
    if ((await timesIn(tab, code, 500)).open > mostToOpen) throw new Error(`${code} is slow to open`);
  }
});
