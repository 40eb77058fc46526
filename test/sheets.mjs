#!/usr/bin/env node
// What's on each sheet of a printout.
import assert from "node:assert/strict";
import { test } from "node:test";
import { withTab } from "./support/chromium.mjs";
import { driveLimited, exampleJob, seeded } from "./support/example.mjs";
import { papers, print, rowsThatFit, squeezed } from "./support/paper.mjs";

// The example with tolerances, more routes, and setups at which those are Weigh first.
function doubtfulJob(routeNames, setupCount) {
  const job = exampleJob();
  Object.assign(job.rig.blade, { weight_tolerance: 500, balance_tolerance: 30 });
  job.routes.push(...routeNames.map((name) => driveLimited(name, 19800)));
  job.saved = Array.from({ length: setupCount }, (_, at) => (
    { name: `Setup ${at + 1}`, setup: { front: 30, rear: 555 + at } }));
  job.rig.setup = job.saved.at(-1).setup;
  return job;
}

// The part of a sheet that's in the table of saved setups, whose headings are on each of its sheets.
function savedPart(sheet) {
  return sheet.match(/SetupRoutesopenSteering\/drive\/trailer(.*?)(AxleGroupLoad|$)/)?.[1] ?? "";
}

const sixRoutes =
  ["Northern bypass", "River road", "Station road", "Airfield lane", "Quarry track", "Southern bypass"];

test("each of six setups is whole on one sheet of A4", () => withTab(async (tab) => {
  await tab.open(doubtfulJob(sixRoutes, 6));
  const sheets = await print(tab, "A4");
  for (const [at, rear] of ["55.5", "55.6", "55.7", "55.8", "55.9", "56.0"].entries()) {
    const row = `Setup ${at + 1} 3.0 m and ${rear} m, no ballast 1 of 10 ` +
      `Open: Coast road Weigh first: Forest road, ${sixRoutes.join(", ")}`;
    assert(sheets.some((sheet) => sheet.includes(squeezed(row))), `Setup ${at + 1} isn't whole`);
  }
}));

test("no bridge is parted from its limits on A5", () => withTab(async (tab) => {
  await tab.open(doubtfulJob(sixRoutes, 6));
  const rows = await tab.run(() => [...document.querySelectorAll("#bridges tbody tr")]
    .map((row) => row.textContent).filter((text) => text.includes("limit")));
  const sheets = await print(tab, "A5");
  assert.equal(rows.length, 14);
  for (const row of rows) assert(sheets.some((sheet) => sheet.includes(squeezed(row))), `Split: ${row}`);
}));

test("a setup that's longer than a sheet says Weigh first on each", () => withTab(async (tab) => {
  const names = Array.from({ length: 200 }, (_, at) => `Diversion ${100 + at}`);
  await tab.open(doubtfulJob(names, 1));
  const sheets = await print(tab, "A4");
  for (const name of names) assert(sheets.join("").includes(squeezed(`${name} Weigh first Drive`)), name);

  const parts = sheets.map(savedPart).filter((part) => part.includes("Diversion"));
  assert(parts.length > 1);
  assert.deepEqual(parts.join("").match(/Diversion\d{3}/g), names.map(squeezed));
  for (const part of parts) assert.match(part.split("Diversion")[0], /Weighfirst/);
}));

test("the next panel doesn't cover the last of a long list of routes", () => withTab(async (tab) => {
  const job = doubtfulJob([], 2);
  job.routes.push(...Array.from({ length: 120 }, (_, at) => driveLimited(`Diversion ${at}`, 100)));
  await tab.open(job);
  assert((await print(tab, "A4")).join("").includes(squeezed("Diversion 119 Closed")));
}));

// Routes that are Open, Weigh first and Closed, with names up to the 60 characters that a field takes.
function drawJob(below, routeCount, setupCount) {
  const words = (most) => "by the Old Mill, WWWWWWWWWWWW and over the moor to the quay".slice(0, below(most));
  const job = doubtfulJob([], setupCount);
  if (below(4) === 0) Object.assign(job.rig.blade, { weight_tolerance: 0, balance_tolerance: 0 });
  job.routes = Array.from({ length: routeCount }, (_, at) =>
    driveLimited(`Road ${100 + at} ${words(52)}`.trim(), [19000, 19800, 19950, 30000][below(4)]));
  for (const [at, saved] of job.saved.entries()) saved.name = `Plan ${100 + at} ${words(52)}`.trim();
  return job;
}

// Reads one sheet as a driver who has no other would. A route goes with the last setup that was
// named above it, and is open unless it's said not to be.
function driversReading(sheet) {
  let setup = "no setup", verdict = "Open";
  const read = [];
  for (const [word] of savedPart(sheet).matchAll(/Plan\d{3}|Road\d{3}|Open:|Weighfirst:/g)) {
    if (word.startsWith("Plan")) [setup, verdict] = [word, "Open"];
    else if (word.startsWith("Road")) read.push(`${setup} ${word} ${verdict}`);
    else verdict = word.slice(0, -1);
  }

  return read;
}

// The same from the screen's table, which has a column for each route.
async function screensReading(tab) {
  const rows = await tab.run(() => [...document.querySelectorAll("#saved tr:has(.title)")]
    .map((row) => [...row.querySelectorAll(".title strong, .verdict")].map((it) => it.textContent)));
  return rows.flatMap(([name, ...verdicts]) => verdicts
    .map((verdict, at) => `${squeezed(name).slice(0, 7)} Road${100 + at} ${squeezed(verdict)}`)
    .filter((entry) => !entry.endsWith("Closed")));
}

for (const [routeCount, setupCount] of [[3, 14], [8, 10], [14, 6], [25, 4], [45, 3], [90, 2]]) {
  test(`each sheet is right by itself, with ${routeCount} routes and ${setupCount} setups`, () =>
    withTab(async (tab) => {
      await tab.open(drawJob(seeded(routeCount), routeCount, setupCount));
      await tab.resize(1366, 4000);
      const onScreen = await screensReading(tab);
      assert(onScreen.length >= setupCount);
      for (const paper of Object.keys(papers)) {
        const sheets = await print(tab, paper);
        assert.deepEqual(sheets.flatMap(driversReading).sort(), onScreen.sort(), `Misread on ${paper}`);

        const rows = await rowsThatFit(tab, paper);
        assert(rows.length > 2 * routeCount);
        for (const row of rows) {
          assert(sheets.some((sheet) => sheet.includes(row)), `Split or hidden on ${paper}: ${row}`);
        }
      }
    }));
}

test("the widest names that a field takes are read rightly too", () => withTab(async (tab) => {
  const job = doubtfulJob([], 2);
  job.routes = Array.from({ length: 20 }, (_, at) =>
    driveLimited(`Road ${100 + at}`.padEnd(at < 14 ? 48 : 60, "W"), at % 2 ? 19800 : 30000));
  for (const [at, saved] of job.saved.entries()) saved.name = `Plan ${100 + at}`.padEnd(60, "W");
  await tab.open(job);
  await tab.resize(1366, 4000);
  const onScreen = await screensReading(tab);
  assert.equal(onScreen.length, 40);
  assert.deepEqual((await print(tab, "A5")).flatMap(driversReading).sort(), onScreen.sort());
}));
