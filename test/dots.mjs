#!/usr/bin/env node
// Draws long lines that end in a colored-in dot, and times the built page.
import assert from "node:assert/strict";
import { test } from "node:test";
import { withTab } from "./support/chromium.mjs";
import { expectQuick } from "./support/pauses.mjs";
import { times } from "./support/strokes.mjs";

const spiral = [
  [60, 60], [900, 60], [900, 660], [60, 660], [60, 180],
  [780, 180], [780, 540], [180, 540], [180, 360], [480, 360],
];
const snake = times(14, (i) => [[60, 900, 900, 60][i % 4], 60 + 90 * Math.floor(i / 2)]);

const lines = {
  spiral: [...spiral, ...times(300, (i) => [i % 2 ? 480 : 516, 360 + ((7 * i) % 36)])],
  snake: [...snake, [900, 660], [480, 660], ...times(500, (i) => [i % 2 ? 444 : 480, 642 + ((7 * i) % 36)])],
};

async function expectOneRing(tab, [x, y]) {
  const { rings, mazes } = await tab.run(() => ({
    rings: [...document.querySelectorAll(".spot")].map((it) =>
      ["x", "y", "width", "height"].map((name) => Number(it.getAttribute(name))),
    ),
    mazes: document.querySelectorAll(".board .maze").length,
  }));
  assert.deepEqual({ rings: rings.length, mazes }, { rings: 1, mazes: 0 });
  const [left, top, width, height] = rings[0];
  assert.ok(left < x && x < left + width && top < y && y < top + height, `it's at ${rings[0]}`);
}

await withTab(async (tab) => {
  for (const [name, places] of Object.entries(lines)) {
    await test(`the dot at the end of a ${name} is ringed in about two seconds`, async () => {
      const expectQuickRing = async (what, act) => {
        await expectQuick(tab, what, act);
        await expectOneRing(tab, places.at(-1));
      };
      await tab.restore({ design: { stroke: [], grid: "gentle" } });
      await tab.point("mousePressed", places[0]);
      for (const place of places) await tab.point("mouseMoved", place);
      await expectQuickRing("letting go", () => tab.point("mouseReleased", places.at(-1)));
      await expectQuickRing("a reload", () => tab.visit());
      for (const grid of ["Fiendish", "Tricky", "Classic", "Gentle"]) {
        await expectQuickRing(grid, () => tab.click(grid));
      }

      await tab.click("Clear");
      await expectQuickRing("Undo", () => tab.click("Undo"));
    });
  }
});
