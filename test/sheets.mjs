#!/usr/bin/env node
// What's on each sheet of a printout.
import assert from "node:assert/strict";
import { test } from "node:test";
import { withTab } from "./support/chromium.mjs";
import { driveLimited, exampleJob } from "./support/example.mjs";
import { print, squeezed } from "./support/paper.mjs";

// The example with tolerances, more routes, and setups at which those are Weigh first.
function doubtfulJob(routeNames, setupCount) {
  const job = exampleJob();
  Object.assign(job.rig.blade, { weight_tolerance: 500, balance_tolerance: 30 });
  job.routes.push(...routeNames.map((name) => driveLimited(name, 19800)));
  job.saved = Array.from({ length: setupCount }, (_, at) => (
    { name: `Setup ${at + 1}`, setup: { front: 30, rear: 555 + at } }));
  job.rig.setup = job.saved.at(-1).setup;
  return job;
}

// The part of a sheet that's in the table of saved setups, whose headings are on each of its sheets.
function savedPart(sheet) {
  return sheet.match(/SetupRoutesopenSteering\/drive\/trailer(.*?)(AxleGroupLoad|$)/)?.[1] ?? "";
}

const sixRoutes =
  ["Northern bypass", "River road", "Station road", "Airfield lane", "Quarry track", "Southern bypass"];

test("each of six setups is whole on one sheet of A4", () => withTab(async (tab) => {
  await tab.open(doubtfulJob(sixRoutes, 6));
  const sheets = await print(tab, "A4");
  for (const [at, rear] of ["55.5", "55.6", "55.7", "55.8", "55.9", "56.0"].entries()) {
    const row = `Setup ${at + 1} 3.0 m and ${rear} m, no ballast 1 of 10 ` +
      `Open: Coast road Weigh first: Forest road, ${sixRoutes.join(", ")}`;
    assert(sheets.some((sheet) => sheet.includes(squeezed(row))), `Setup ${at + 1} isn't whole`);
  }
}));

test("no bridge is parted from its limits on A5", () => withTab(async (tab) => {
  await tab.open(doubtfulJob(sixRoutes, 6));
  const rows = await tab.run(() => [...document.querySelectorAll("#bridges tbody tr")]
    .map((row) => row.textContent).filter((text) => text.includes("limit")));
  const sheets = await print(tab, "A5");
  assert.equal(rows.length, 14);
  for (const row of rows) assert(sheets.some((sheet) => sheet.includes(squeezed(row))), `Split: ${row}`);
}));

test("a setup that's longer than a sheet says Weigh first on each", () => withTab(async (tab) => {
  const names = Array.from({ length: 200 }, (_, at) => `Diversion ${100 + at}`);
  await tab.open(doubtfulJob(names, 1));
  const parts = (await print(tab, "A4")).map(savedPart).filter((part) => part.includes("Diversion"));
  assert(parts.length > 1);
  assert.deepEqual(parts.join("").match(/Diversion\d{3}/g), names.map(squeezed));
  for (const part of parts) assert.match(part.split("Diversion")[0], /Weighfirst/);
}));
