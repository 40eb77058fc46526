#!/usr/bin/env node
// The pixels of the map.
import assert from "node:assert/strict";
import { test } from "node:test";
import { withTab } from "./support/chromium.mjs";
import { driveLimited, exampleJob, seeded } from "./support/example.mjs";

// A shade is the number of routes that it opens, and Weigh first comes between that and none.
const weighFirst = 0.5;

// Returns the shade of each of the map's pixels, row by row, from a picture of the window. It
// takes in a rim of one pixel.
async function shadesOnScreen(tab) {
  await tab.run(() => { document.querySelector(".here").style.visibility = "hidden"; });
  await tab.drawn();
  const { data } = await tab.send("Page.captureScreenshot");
  return tab.run(async (png, weighFirst) => {
    const picture = await createImageBitmap(new Blob([Uint8Array.from(atob(png), (it) => it.charCodeAt())]));
    const pen = new OffscreenCanvas(picture.width, picture.height).getContext("2d");
    const key = [...document.querySelectorAll("path.shade, path.to-weigh")].map((path) => {
      pen.fillStyle = getComputedStyle(path).color;
      pen.fillRect(0, 0, 1, 1);
      return { shade: Number(path.dataset.opens ?? weighFirst), colour: pen.getImageData(0, 0, 1, 1).data };
    });

    pen.drawImage(picture, 0, 0);
    const box = document.querySelector(".plot svg").getBoundingClientRect();
    const [left, top, width, height] =
      [box.left, box.top, box.width, box.height].map((it) => Math.round(it * devicePixelRatio));
    return Array.from({ length: height + 2 }, (_, y) => {
      const row = pen.getImageData(left - 1, top - 1 + y, width + 2, 1).data;
      const matches = (x, colour) => [0, 1, 2].every((at) => Math.abs(row[4 * x + at] - colour[at]) <= 2);
      return Array.from({ length: width + 2 }, (_, x) => key.find((it) => matches(x, it.colour))?.shade ?? 0);
    });
  }, data, weighFirst);
}

async function pickFirstRoute(tab) {
  await tab.run(() => document.querySelector(".route .pick").click());
}

for (const width of [1366, 390]) {
  test(`the only position that works has a line, ${width} px wide`, () => withTab(async (tab) => {
    for (const [weight_tolerance, shade] of [[0, 1], [100, weighFirst]]) {
      const job = exampleJob();
      const zones = [{ from: 30, to: 30 }, { from: 450, to: 1100 }];
      Object.assign(job.rig.blade, { length: 11500, balance: 3500, zones, weight_tolerance });
      job.routes = [driveLimited("Only road", 17970)];
      await tab.open(job);
      await tab.resize(width, 1400);
      if (shade === weighFirst) await pickFirstRoute(tab);

      for (const row of (await shadesOnScreen(tab)).slice(1, -1)) {
        const place = 1 + (704.5 - 450) / 651 * (row.length - 2);
        assert(row.includes(shade), "There's no line");
        assert(row.every((it, x) => it === 0 || (it === shade && Math.abs(x + 0.5 - place) < 1.5)));
      }
    }
  }));
}

// The middle of each position that the page has given a shade, as a fraction of the way across and
// down. That these are the right positions is for the proofs and the page tests.
function positionsShaded(tab) {
  return tab.run((weighFirst) => {
    const view = document.querySelector(".plot svg").viewBox.baseVal;
    return [...document.querySelectorAll("path.shade, path.to-weigh")].flatMap((path) =>
      [...path.getAttribute("d").matchAll(/M(\d+) (\d+)H(\d+)/g)].flatMap(([, start, front, end]) =>
        Array.from({ length: end - start }, (_, along) => ({
          shade: Number(path.dataset.opens ?? weighFirst),
          across: (Number(start) + along + 0.5 - view.x) / view.width,
          down: (-front - 0.5 - view.y) / view.height,
        }))));
  }, weighFirst);
}

// The longest blade, so that a position is far less than a pixel each way. It has lone marks at the
// map's edges and between its zones, and routes that each leave the trailer only a few kilograms.
function drawJob(below) {
  const job = exampleJob();
  const lone = [0, 500 + below(100), 800, 1000, 1100 + below(100), 2000].map((at) => [at, at]);
  const zones = [...lone, [50, 450], [1250, 1900]].map(([from, to]) => ({ from, to }));
  Object.assign(job.rig.blade, { length: 20000, balance: 9000, zones, weight_tolerance: below(12) });
  Object.assign(job.rig.vehicle, { steer_minimum: 0, cab_room: 20000, turntable: 0 });
  job.rig.setup = { front: 100, rear: 1500 };
  const share = 11000 + below(4000);
  job.routes = [0, 1, 2].map((at) => ({
    name: `Road ${at}`,
    bridges: [{ name: "Bridge", drive: 5400 + 26400 - share + 8 + below(30), trailer: 11800 + share + 8 }],
  }));
  job.routes.push({ name: "Wide road", bridges: [{ name: "Bridge", trailer: 11800 + 9000 + below(6000) }] });
  return job;
}

async function expectEveryPositionToShow(tab, where) {
  const [pixels, positions] = [await shadesOnScreen(tab), await positionsShaded(tab)];
  assert(positions.length > 0);
  const isExplained = pixels.map((row) => row.map((shade) => shade === 0));
  for (const { shade, across, down } of positions) {
    const [x, y] = [1 + across * (pixels[0].length - 2), 1 + down * (pixels.length - 2)];
    let shows = false;
    for (let row = Math.floor(y) - 3; row <= y + 3; row++) {
      for (let column = Math.floor(x) - 3; column <= x + 3; column++) {
        const seen = pixels[row]?.[column];
        if (seen === shade) isExplained[row][column] = true;
        if (seen >= shade && Math.abs(column + 0.5 - x) <= 1 && Math.abs(row + 0.5 - y) <= 1) shows = true;
      }
    }

    assert(shows, `Shade ${shade} is missing at ${x.toFixed(1)}, ${y.toFixed(1)} ${where}`);
  }

  assert(isExplained.flat().every(Boolean), `A pixel has a shade that no position near it has, ${where}`);
}

for (const [seed, scale] of [[11, 1], [222, 1], [3333, 1], [44444, 1.25], [555, 0.75]]) {
  test(`each position has its own shade or a better one, in job ${seed}`, () => withTab(async (tab) => {
    const below = seeded(seed);
    await tab.open(drawJob(below));
    for (const subject of ["all routes", "one route"]) {
      if (subject === "one route") await pickFirstRoute(tab);
      for (const width of [320 + below(110), 1200 + below(700)]) {
        await tab.resize(width, 1400);
        await expectEveryPositionToShow(tab, `for ${subject}, ${width} px wide`);
      }
    }
  }, scale));
}
