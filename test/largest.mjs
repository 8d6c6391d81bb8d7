#!/usr/bin/env node
// Gives the built page the longest strokes that the pen can draw. Nothing proves that fitting ends,
// and these are the strokes that give it the most work.
import assert from "node:assert/strict";
import { test } from "node:test";
import { withTab } from "./support/chromium.mjs";
import { expectQuick } from "./support/pauses.mjs";
import { designOf, ink, times } from "./support/strokes.mjs";

// This only stops a page that has hung. `outcome` checks how long it's held.
const timeout = 30_000;

const scribbles = {
  "all over the sheet": (i) => [(i * 577) % 960, (i * i * 131) % 719],
  "in one small patch": (i) => [400 + ((i * 577) % 101), 300 + ((i * i * 131) % 97)],
  "round and round": (i) => [480 + 100 * Math.cos(i / 8), 360 + 100 * Math.sin(i / 8)],
  "back and forth": (i) => [100 + (i % 2) * 700, 360],
};

function untilDry(positionAt) {
  const stroke = [];
  for (let length = 0; length < ink; ) {
    const [x, y] = positionAt(stroke.length).map(Math.round);
    const [lastX, lastY] = stroke.at(-1) ?? [x, y];
    length += Math.hypot(x - lastX, y - lastY);
    stroke.push([x, y]);
  }
  return stroke;
}

async function outcome(tab, stroke, grid) {
  await expectQuick(tab, "a reload", () => tab.restore({ design: designOf(stroke, grid) }));
  return tab.run(() => ({
    verdict: document.querySelector(".verdict").textContent,
    rings: document.querySelectorAll(".spot").length,
    mazes: document.querySelectorAll(".board .maze").length,
  }));
}

await withTab(async (tab) => {
  for (const [name, positionAt] of Object.entries(scribbles)) {
    for (const grid of ["gentle", "fiendish"]) {
      await test(`a whole pen's ink ${name} is ringed on the ${grid} grid`, { timeout }, async () => {
        const { verdict, rings, mazes } = await outcome(tab, untilDry(positionAt), grid);
        assert.match(verdict, /^Too tight in 1 spot\./);
        assert.deepEqual({ rings, mazes }, { rings: 1, mazes: 0 });
      });
    }
  }

  // They're just over two cells high, so the stroke is drafted again and again before it's given up.
  await test("a sheet full of teeth that are too fine is ringed", { timeout }, async () => {
    const stroke = untilDry((i) => {
      const [row, along] = [Math.floor(i / 44), i % 44];
      return [20 + 21 * (row % 2 ? 43 - along : along), 12 + 62 * row + 50 * (i % 2)];
    });
    const { verdict, mazes } = await outcome(tab, stroke.filter(([, y]) => y <= 720), "fiendish");
    assert.match(verdict, /^Too tight/);
    assert.equal(mazes, 0);
  });

  await test("a million letters are refused, and the most that fit can be echoed", { timeout }, async () => {
    const write = async (text) => {
      await tab.run(() => document.querySelector(".words input").select());
      await tab.send("Input.insertText", { text });
      await tab.click("Write it");
      return tab.run(() => document.querySelector("#words-notice").textContent);
    };
    await tab.visit();
    assert.match(await write("w".repeat(1_000_000)), /“WWWWWW” would fit\.$/);
    await write("WWWWWW 8888880");
    await tab.click("Echo");
    await tab.until(() => /^\d+ false turnsThe longest leads \d+ steps/.test(document.querySelector(".reading")?.textContent));
    assert.match(await tab.run(() => document.querySelector(".answer").textContent), /It spells WWWWWW 8888880\./);
  });

  await test("short false turns reach the far corner from the smallest line", { timeout }, async () => {
    const design = designOf([[12, 12], [108, 12]], "fiendish", { has_short_false_turns: true });
    await tab.restore({ design });
    const said = await tab.run(() => document.querySelector(".longest").textContent);
    assert.match(said, /^The longest false turn leads 65 steps\.Part of the sheet is too far/);
  });

  await test("a line through every cell is a maze with no false turns", { timeout }, async () => {
    const stroke = times(60, (i) => [[12, 948, 948, 12][i % 4], 12 + 24 * Math.floor(i / 2)]);
    const { verdict, rings, mazes } = await outcome(tab, stroke, "fiendish");
    assert.match(verdict, /It takes 1199 steps/);
    assert.deepEqual({ rings, mazes }, { rings: 0, mazes: 1 });
    await tab.click("Echo");
    assert.equal(await tab.run(() => document.querySelector(".reading").textContent), "0 false turns");
  });
});
