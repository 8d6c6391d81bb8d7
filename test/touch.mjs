#!/usr/bin/env node
// Touches the built page as a phone does, since Stet's page tests can't tell how far it's zoomed.
import assert from "node:assert/strict";
import { onAPhone } from "./support/touches.mjs";

const zoomIn = (hand) => hand.sweep([[300, 380], [200, 380]], [[660, 380], [760, 380]]);
const scale = (tab) => tab.run(() => visualViewport.scale);

await onAPhone("a pinch zooms the drawing, and then one finger draws on it", async (tab, hand) => {
  await zoomIn(hand);
  assert.ok((await scale(tab)) > 1.2);
  assert.match(await tab.note(), /It takes 40 steps/);
  await hand.sweep([[420, 300], [580, 300], [580, 420]]);
  assert.match(await tab.note(), /It takes 7 steps/);
});

await onAPhone("a pinch zooms the trail, and then one finger goes on with it", async (tab, hand) => {
  await tab.click("Solve");
  await hand.sweep([[100, 380], [500, 380]]);
  assert.equal(await scale(tab), 1);
  await zoomIn(hand);
  assert.ok((await scale(tab)) > 1.2);
  assert.match(await tab.note(), /^10 steps from the dot/);
  await hand.sweep([[500, 380], [500, 260]]);
  assert.match(await tab.note(), /^13 steps from the dot/);
});

await onAPhone("a pinch with one finger below the sheet zooms, and keeps the trail", async (tab, hand) => {
  await tab.click("Solve");
  await hand.sweep([[100, 380], [500, 380]]);
  await hand.sweep([[300, 380], [300, 280]], [[300, 800], [300, 900]]);
  assert.ok((await scale(tab)) > 1.2);
  assert.match(await tab.note(), /^10 steps from the dot/);
});
