#!/usr/bin/env node
// Touches the built page as a phone does, since Stet's page tests can't tell how far it's zoomed.
import assert from "node:assert/strict";
import { test } from "node:test";
import { setTimeout as sleep } from "node:timers/promises";
import { withTab } from "./support/chromium.mjs";
import { designOf, loop } from "./support/strokes.mjs";

// Each finger has a list of places on the sheet, and they all go along their lists together.
async function touch(tab, ...fingers) {
  const { left, top, unit } = await tab.run(() => {
    const { x, y, width } = document.querySelector(".board > svg").getBoundingClientRect();
    const { offsetLeft, offsetTop } = visualViewport;
    return { left: x - offsetLeft, top: y - offsetTop, unit: width / 960 };
  });
  const steps = 10;
  for (let at = 0; at <= steps * (fingers[0].length - 1); at++) {
    const touchPoints = fingers.map((places, id) => {
      const [from, to] = [Math.floor, Math.ceil].map((round) => places[round(at / steps)]);
      const [x, y] = [0, 1].map((i) => from[i] + ((to[i] - from[i]) * (at % steps)) / steps);
      return { id, x: left + unit * x, y: top + unit * y };
    });
    await tab.send("Input.dispatchTouchEvent", { type: at ? "touchMove" : "touchStart", touchPoints });
    await tab.run(() => new Promise(requestAnimationFrame));
  }

  // The fingers stop before they lift, or the page would go on sliding.
  await sleep(300);
  await tab.send("Input.dispatchTouchEvent", { type: "touchEnd", touchPoints: [] });
  await tab.run(() => new Promise(requestAnimationFrame));
}

const zoomIn = (tab) => touch(tab, [[300, 380], [200, 380]], [[660, 380], [760, 380]]);
const scale = (tab) => tab.run(() => visualViewport.scale);
const note = (tab) => tab.run(() => document.querySelector(".panel .note").textContent);

// Each test has a browser of its own, since a tab that's been touched and reloaded hears no touches.
function onAPhone(title, steps) {
  return test(title, () =>
    withTab(async (tab) => {
      const phone = { width: 390, height: 800, deviceScaleFactor: 1, mobile: true };
      await tab.send("Emulation.setDeviceMetricsOverride", phone);
      await tab.send("Emulation.setTouchEmulationEnabled", { enabled: true, maxTouchPoints: 5 });
      await tab.restore({ design: designOf(loop, "classic") });
      await steps(tab);
    }),
  );
}

await onAPhone("a pinch zooms the drawing, and then one finger draws on it", async (tab) => {
  await zoomIn(tab);
  assert.ok((await scale(tab)) > 1.2);
  assert.match(await note(tab), /It takes 40 steps/);
  await touch(tab, [[420, 300], [580, 300], [580, 420]]);
  assert.match(await note(tab), /It takes 7 steps/);
});

await onAPhone("a pinch zooms the trail, and then one finger goes on with it", async (tab) => {
  await tab.click("Solve");
  await touch(tab, [[100, 380], [500, 380]]);
  assert.equal(await scale(tab), 1);
  await zoomIn(tab);
  assert.ok((await scale(tab)) > 1.2);
  assert.match(await note(tab), /^10 steps from the dot/);
  await touch(tab, [[500, 380], [500, 260]]);
  assert.match(await note(tab), /^13 steps from the dot/);
});

await onAPhone("a pinch with one finger below the sheet zooms, and keeps the trail", async (tab) => {
  await tab.click("Solve");
  await touch(tab, [[100, 380], [500, 380]]);
  await touch(tab, [[300, 380], [300, 280]], [[300, 800], [300, 900]]);
  assert.ok((await scale(tab)) > 1.2);
  assert.match(await note(tab), /^10 steps from the dot/);
});
