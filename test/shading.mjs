#!/usr/bin/env node
// The pixels of the map.
import assert from "node:assert/strict";
import { test } from "node:test";
import { withTab } from "./support/chromium.mjs";
import { driveLimited, exampleJob } from "./support/example.mjs";

// A shade is the number of routes that it opens, and Weigh first comes between that and none.
const weighFirst = 0.5;

// Returns the shade of each of the map's pixels, row by row, from a picture of the window.
async function shadesOnScreen(tab) {
  await tab.run(() => { document.querySelector(".here").style.visibility = "hidden"; });
  await tab.drawn();
  const { data } = await tab.send("Page.captureScreenshot");
  return tab.run(async (png, weighFirst) => {
    const picture = await createImageBitmap(new Blob([Uint8Array.from(atob(png), (it) => it.charCodeAt())]));
    const pen = new OffscreenCanvas(picture.width, picture.height).getContext("2d");
    const key = [...document.querySelectorAll("path.shade, path.to-weigh")].map((path) => {
      pen.fillStyle = getComputedStyle(path).color;
      pen.fillRect(0, 0, 1, 1);
      return { shade: Number(path.dataset.opens ?? weighFirst), colour: pen.getImageData(0, 0, 1, 1).data };
    });

    pen.drawImage(picture, 0, 0);
    const box = document.querySelector(".plot").getBoundingClientRect();
    const [left, top, right, bottom] =
      [box.left, box.top, box.right, box.bottom].map((it) => Math.round(it * devicePixelRatio));
    return Array.from({ length: bottom - top }, (_, y) => {
      const row = pen.getImageData(left, top + y, right - left, 1).data;
      const matches = (x, colour) => [0, 1, 2].every((at) => Math.abs(row[4 * x + at] - colour[at]) <= 2);
      return Array.from({ length: right - left }, (_, x) => key.find((it) => matches(x, it.colour))?.shade ?? 0);
    });
  }, data, weighFirst);
}

async function pickFirstRoute(tab) {
  await tab.run(() => document.querySelector(".route .pick").click());
}

for (const width of [1366, 390]) {
  test(`the only position that works has a line, ${width} px wide`, () => withTab(async (tab) => {
    for (const [weight_tolerance, shade] of [[0, 1], [100, weighFirst]]) {
      const job = exampleJob();
      const zones = [{ from: 30, to: 30 }, { from: 450, to: 1100 }];
      Object.assign(job.rig.blade, { length: 11500, balance: 3500, zones, weight_tolerance });
      job.routes = [driveLimited("Only road", 17970)];
      await tab.open(job);
      await tab.resize(width, 1400);
      if (shade === weighFirst) await pickFirstRoute(tab);

      for (const row of await shadesOnScreen(tab)) {
        const place = (704.5 - 450) / 651 * row.length;
        assert(row.includes(shade), "There's no line");
        assert(row.every((it, x) => it === 0 || (it === shade && Math.abs(x + 0.5 - place) < 1.5)));
      }
    }
  }));
}
