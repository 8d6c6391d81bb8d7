#!/usr/bin/env node
// No line that the pen can draw may hold the built page for more than about two seconds. This gives
// it long figures of every kind, with dots of every size colored in along them. For a wider search,
// set LONG_LINES to how many it should try.
import assert from "node:assert/strict";
import { test } from "node:test";
import { withTab } from "./support/chromium.mjs";
import { expectQuick } from "./support/pauses.mjs";
import { designOf, ink, seeded, times } from "./support/strokes.mjs";

const { abs, ceil, cos, floor, hypot, max, min, round, sin } = Math;
const grids = ["gentle", "classic", "tricky", "fiendish"];

// The part of a track that the pen keeps.
function penned(track) {
  const kept = [];
  let length = 0;
  for (const [across, down] of track) {
    const [x, y] = [min(max(round(across), 0), 960), min(max(round(down), 0), 720)];
    const step = kept.length > 0 ? hypot(x - kept.at(-1)[0], y - kept.at(-1)[1]) : 3;
    if (step < 3 || length > ink) continue;
    kept.push([x, y]);
    length += step;
  }
  return kept;
}

// Goes to and fro down the sheet, and is `offset` from the row at each step of `stride`.
function rows(gap, stride, offset) {
  const count = floor(840 / stride) + 1;
  return times(count * floor(660 / gap), (i) => {
    const [row, along, [x, y]] = [floor(i / count), i % count, offset(i)];
    return [60 + stride * (row % 2 ? count - 1 - along : along) + x, 50 + gap * row + y];
  });
}

// `pick` gives a number between two others.
const figures = {
  "a snake": (pick) => rows(pick(22, 100), 4, () => [0, 0]),
  "a field of teeth": (pick, height = pick(45, 130)) =>
    rows(height + 25, pick(15, 60), (i) => [0, height * (i % 2)]),
  "a field of coils": (pick, size = pick(20, 50)) =>
    rows(2.6 * size, size / pick(3, 8), (i) => [size * cos(i / 2), size * sin(i / 2)]),
  "a spiral": (pick, gap = pick(0.4, 1.5)) =>
    times(floor(340 / gap), (i) => {
      const radius = 350 - gap * i;
      return [480 + 1.3 * radius * cos(i / 10), 360 + radius * sin(i / 10)];
    }),
  "a tangle": (pick) => times(floor(pick(8, 25)), () => [pick(0, 960), pick(0, 720)]),
  "a doubled snake": (pick, out = rows(pick(45, 100), 4, () => [0, 0])) => [...out, ...out.toReversed()],
};

const rubs = {
  "to and fro": (size, i) => [size * (i % 2), (7 * i) % size],
  "round and round": (size, i) => [(size * cos(i)) / 2, (size * sin(i)) / 2],
  "on one line": (size, i) => [size * (i % 2), 0],
  "every which way": (size, i) => [size * abs(sin(i * i)), size * abs(cos(3 * i * i))],
};

function lineOf(seed) {
  const pick = seeded(seed);
  const [figure, drawFigure] = Object.entries(figures)[seed % 6];
  const [rub, rubAt] = Object.entries(rubs)[floor(pick(0, 4))];
  const track = drawFigure(pick);
  const size = round(2 ** pick(2, 7));
  const at = min(floor(pick(0, 2 * track.length)), track.length - 1);
  const dot = times(ceil((ink * pick(0, 1) ** 2) / size), (i) =>
    rubAt(size, i).map((offset, axis) => track[at][axis] + offset),
  );
  return {
    name: `${figure} with a dot of ${size}, rubbed ${rub}`,
    places: penned(track.toSpliced(at + 1, 0, ...dot)),
  };
}

async function expectAnAnswer(tab) {
  const shows = (selector) => tab.run((it) => document.querySelector(it) !== null, selector);
  assert.notEqual(await shows(".spot"), await shows(".board .maze"));
}

for (const [turn, grid] of grids.entries()) {
  await withTab(async (tab) => {
    const count = ceil((process.env.LONG_LINES ?? 36) / grids.length);
    for (let seed = turn * count; seed < (turn + 1) * count; seed++) {
      const { name, places } = lineOf(seed);
      await test(`${name} (${seed}) is answered quickly on the ${grid} grid`, async () => {
        await expectQuick(tab, "a reload", () => tab.restore({ design: designOf(places, grid) }));
        await expectAnAnswer(tab);
      });
    }
  });
}

// The pen's shortest moves make the most to save, and Undo keeps ten of those for a reload.
await withTab(async (tab) => {
  await test("a long history of the finest strokes doesn't hold the page either", async () => {
    await tab.restore({ design: designOf(penned(rows(22, 3, () => [0, 0])), "gentle") });
    for (let change = 1; change <= 12; change++) {
      const label = ["Gentle", "Classic", "Tricky", "Fiendish"][change % 4];
      await expectQuick(tab, label, () => tab.click(label));
    }

    await expectQuick(tab, "a reload", () => tab.visit());
    await expectQuick(tab, "Undo", () => tab.click("Undo"));
    await expectAnAnswer(tab);
  });
});
