#!/usr/bin/env node
// Looks for each of the star's five points, where a route ends at the sheet's edge.
import assert from "node:assert/strict";
import { test } from "node:test";
import { withTab } from "./support/chromium.mjs";
import { designOf } from "./support/strokes.mjs";

const lines = {
  "the top right": [[90, 390], [930, 390], [930, 30]],
  "the top left": [[480, 390], [0, 390], [0, 0]],
  "the bottom left": [[480, 390], [0, 390], [0, 720]],
  "the bottom right": [[480, 390], [960, 390], [960, 720]],
  "the top edge": [[90, 390], [510, 390], [510, 0]],
  "the left edge": [[510, 30], [510, 390], [0, 390]],
};

// A browser only hits what isn't clipped, so this tries the very tip of each point's outline.
function pointsShown(selector) {
  const star = document.querySelector(`${selector} .exit`);
  star.style.pointerEvents = "all";
  star.scrollIntoView({ block: "center" });
  const sheet = star.ownerSVGElement.getBoundingClientRect();
  const tips = [...star.points].filter((_, i) => i % 2 === 0).map(({ x, y }) => {
    const reach = 1 + 0.03 / Math.hypot(x, y);
    return new DOMPoint(x * reach, y * reach).matrixTransform(star.getScreenCTM());
  });
  return tips.filter(
    ({ x, y }) =>
      sheet.left < x && x < sheet.right && sheet.top < y && y < sheet.bottom &&
      document.elementsFromPoint(x, y).includes(star),
  ).length;
}

await withTab(async (tab) => {
  for (const grid of ["gentle", "fiendish"]) {
    for (const [place, corners] of Object.entries(lines)) {
      await test(`a star at ${place} of a ${grid} maze is whole, on screen and on paper`, async () => {
        await tab.emulate();
        await tab.restore({ design: designOf(corners, grid) });
        for (const width of [360, 1280]) {
          await tab.resize(width, 1800);
          assert.equal(await tab.run(pointsShown, ".board"), 5);
        }
        await tab.emulate({ media: "print" });
        assert.equal(await tab.run(pointsShown, ".printout .puzzle"), 5);
        assert.equal(await tab.run(pointsShown, ".printout .answer"), 5);
      });
    }
  }
});
