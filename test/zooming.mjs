#!/usr/bin/env node
// A page test can see that a pinch changes nothing, but not that it zooms.
import assert from "node:assert/strict";
import { test } from "node:test";
import { withTab } from "./support/chromium.mjs";
import { exampleJob } from "./support/example.mjs";

for (const start of [".plot", ".here", ".handle"]) {
  test(`a pinch with a finger on ${start} zooms the page`, () => withTab(async (tab) => {
    const phone = { width: 390, height: 1200, deviceScaleFactor: 1, mobile: true };
    await tab.send("Emulation.setDeviceMetricsOverride", phone);
    await tab.send("Emulation.setTouchEmulationEnabled", { enabled: true, maxTouchPoints: 2 });
    await tab.open(exampleJob());
    const box = await tab.run((it) => document.querySelector(it).getBoundingClientRect().toJSON(), start);
    const [x, y] = [box.x + box.width / 2, box.y + box.height / 2];

    // Chromium scales each finger's place by the zoom so far, which is steady only if one stays still.
    for (let apart = 0; apart <= 200; apart += 20) {
      const touchPoints = [{ id: 0, x, y }, { id: 1, x, y: y + 60 + apart }];
      await tab.send("Input.dispatchTouchEvent", { type: apart ? "touchMove" : "touchStart", touchPoints });
      await tab.drawn();
    }

    await tab.send("Input.dispatchTouchEvent", { type: "touchEnd", touchPoints: [] });
    await tab.drawn();
    assert(await tab.run(() => visualViewport.scale) > 1.5);
    assert(await tab.run(() => document.querySelector("[aria-label=Undo]").disabled));
  }));
}
