#!/usr/bin/env node
// What a page test's pointers can't show: a pinch's zoom, a page that scrolls on after a swipe, and a
// drag with the right button.
import assert from "node:assert/strict";
import { test } from "node:test";
import { withTab } from "./support/chromium.mjs";
import { exampleJob } from "./support/example.mjs";

async function openOnPhone(tab) {
  const phone = { width: 390, height: 1200, deviceScaleFactor: 1, mobile: true };
  await tab.send("Emulation.setDeviceMetricsOverride", phone);
  await tab.send("Emulation.setTouchEmulationEnabled", { enabled: true, maxTouchPoints: 2 });
  await tab.open(exampleJob());
}

const touch = (tab, type, touchPoints = [], timestamp) =>
  tab.send("Input.dispatchTouchEvent", { type, touchPoints, timestamp });

const middleOf = (tab, selector) => tab.run((it) => {
  const box = document.querySelector(it).getBoundingClientRect();
  return { x: box.x + box.width / 2, y: box.y + box.height / 2 };
}, selector);

const isUnchanged = (tab) => tab.run(() => document.querySelector("[aria-label=Undo]").disabled);

for (const start of [".plot", ".here", ".handle"]) {
  test(`a pinch with a finger on ${start} zooms the page`, () => withTab(async (tab) => {
    await openOnPhone(tab);
    const { x, y } = await middleOf(tab, start);

    // Chromium scales each finger's place by the zoom so far, which is steady only if one stays still.
    for (let apart = 0; apart <= 200; apart += 20) {
      await touch(tab, apart ? "touchMove" : "touchStart", [{ id: 0, x, y }, { id: 1, x, y: y + 60 + apart }]);
      await tab.drawn();
    }

    await touch(tab, "touchEnd");
    await tab.drawn();
    assert(await tab.run(() => visualViewport.scale) > 1.5);
    assert(await isUnchanged(tab));
  }));
}

// Flicks the page, and touches a control as it passes. Returns false if the finger missed, or if the
// page had already stopped, as it may on a busy machine.
async function catchPage(tab, control) {
  await tab.run((it) => addEventListener("touchstart", (event) => {
    window.wasCaught = !event.cancelable && event.target.closest(it) !== null;
  }, { passive: false }), control);

  const start = Date.now() / 1000;
  for (let step = 0; step <= 8; step++) {
    await touch(tab, step ? "touchMove" : "touchStart", [{ x: 40, y: 1100 - 12 * step }], start + 0.03 * step);
  }

  await touch(tab, "touchEnd", [], start + 0.25);
  await tab.drawn();
  const { x, y } = await middleOf(tab, control === ".dot" ? ".here" : control);
  await touch(tab, "touchStart", [{ x: x + 15, y: y - 8 }]);
  await touch(tab, "touchEnd");
  await tab.drawn();
  return tab.run(() => window.wasCaught);
}

for (const control of [".dot", "[type=range]"]) {
  test(`a finger on ${control} that only stops the page changes nothing`, async (context) => {
    let wasCaught = false;
    for (let tries = 0; tries < 6 && !wasCaught; tries++) {
      await withTab(async (tab) => {
        await openOnPhone(tab);
        wasCaught = await catchPage(tab, control);
        if (wasCaught) assert(await isUnchanged(tab));
      });
    }

    if (!wasCaught) context.skip("No finger caught the page while it was moving");
  });
}

async function dragLeft(tab, selector, button) {
  const { x, y } = await middleOf(tab, selector);
  for (const [type, moved] of [["mousePressed", 0], ["mouseMoved", 40], ["mouseReleased", 40]]) {
    await tab.send("Input.dispatchMouseEvent", { type, button, clickCount: 1, x: x - moved, y });
    await tab.drawn();
  }
}

const supports = (tab) =>
  tab.run(() => [...document.querySelectorAll(".stepper input")].map((field) => field.value));

test("only the mouse's main button drags", () => withTab(async (tab) => {
  await tab.open(exampleJob());
  await tab.resize(1366, 1200);
  const starts = ["[aria-label='Front support']", "[aria-label='Rear support']", ".plot", ".here"];
  for (const start of starts) {
    await dragLeft(tab, start, "right");
    assert.deepEqual(await supports(tab), ["3.0", "55.0"]);
    assert(await isUnchanged(tab));
  }

  for (const start of starts) {
    const before = await supports(tab);
    await dragLeft(tab, start, "left");
    assert.notDeepEqual(await supports(tab), before);
  }
}));
