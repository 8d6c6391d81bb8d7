#!/usr/bin/env node
// Prints the built page to PDF, and looks at what's on each sheet of paper.
import assert from "node:assert/strict";
import { test } from "node:test";
import { inflateSync } from "node:zlib";
import { withTab } from "./support/chromium.mjs";
import { isGreen, isRed, isYellow } from "./support/colors.mjs";

const papers = { A4: [8.27, 11.69], "US Letter": [8.5, 11] };
const [inch, margin] = [2.54, 1.5];
const greetings = {
  "no title or message": { title: "", message: "" },
  "the longest title and message": { title: "W".repeat(40), message: "W".repeat(120) },
};

const puzzle = { dots: 1, stars: 1, showsRoute: false };
const answer = { dots: 1, stars: 1, showsRoute: true };

function drawingIn(pdf) {
  const streams = pdf.toString("latin1").matchAll(/FlateDecode.*?stream\n(.*?)\nendstream/gs);
  return [...streams].map((it) => inflateSync(Buffer.from(it[1], "latin1"))).join("\n");
}

// In a PDF's drawing commands, "rg" sets the color to fill with, and "RG" the color to stroke with.
function colorsIn(pdf, command) {
  const colors = drawingIn(pdf).matchAll(new RegExp(`([\\d.]+) ([\\d.]+) ([\\d.]+) ${command}`, "g"));
  return [...colors].map((it) => it.slice(1).map((share) => 255 * share));
}

// How wide each maze is, in centimeters. It expects them all to be inside the paper's margins.
async function mazeWidths(tab, paper) {
  // "cm" scales and moves what follows, in 300ths of an inch, and a maze begins with its ground.
  const grounds = /([\d.]+) 0 0 \1 ([\d.]+) ([\d.]+) cm\n(?:(?!.* cm\n).*\n){0,6}0 0 960 720 re/g;
  return [...drawingIn(await tab.pdf(paper)).matchAll(grounds)].map((found) => {
    const [unit, left, top] = found.slice(1).map((it) => (it / 300) * inch);
    const [right, bottom] = [paper[0] * inch - left - 960 * unit, paper[1] * inch - top - 720 * unit];
    assert.ok(Math.min(left, top, right, bottom) > margin - 0.05, "a maze is cut off");
    return 960 * unit;
  });
}

async function pageCount(tab, paper) {
  return (await tab.pdf(paper)).toString("latin1").match(/\/Type \/Page\b/g).length;
}

// `choose` is called before each time that it prints, since a choice of sheets lasts for just one.
async function printedSheets(tab, paper, choose = () => {}) {
  await choose();
  const count = await pageCount(tab, paper);
  const sheets = [];
  for (let number = 1; number <= count; number++) {
    await choose();
    const sheet = await tab.pdf(paper, `${number}`);
    sheets.push({
      dots: colorsIn(sheet, "rg").filter(isGreen).length,
      stars: colorsIn(sheet, "rg").filter(isYellow).length,
      showsRoute: colorsIn(sheet, "RG").some(isRed),
    });
  }
  return sheets;
}

await withTab(async (tab) => {
  await test("“Print both sheets” asks the browser to print, once", async () => {
    // The real print dialog would wait for a person.
    await tab.run(() => {
      window.timesPrinted = 0;
      window.print = () => window.timesPrinted++;
    });
    await tab.click("Print");
    assert.equal(await tab.run(() => window.timesPrinted), 0);
    await tab.click("Print both sheets");
    assert.equal(await tab.run(() => window.timesPrinted), 1);
  });

  // Two card inserts would fit on one sheet, so only the page break keeps those apart.
  for (const size of ["page", "card"]) {
    for (const [wording, greeting] of Object.entries(greetings)) {
      for (const [name, paper] of Object.entries(papers)) {
        await test(`a ${size} with ${wording} has its answer on a second sheet of ${name}`, async () => {
          await tab.restore({ card: { ...greeting, size } });
          await tab.click("Print");
          assert.equal(await tab.run((it) => document.querySelectorAll(it).length, `.size-${size}`), 4);
          assert.deepEqual(await printedSheets(tab, paper), [puzzle, answer]);
        });
      }
    }
  }

  const inserts = [
    ["A4", papers.A4, 11.3, 11.3],
    ["US Letter", papers["US Letter"], 11.3, 11.3],
    ["A5", [5.83, 8.27], 10.5, 11.3],
    ["5 by 7 inches", [5, 7], 8.5, 11.3],
  ];
  for (const [name, paper, least, most] of inserts) {
    await test(`a card insert's maze is at least ${least} cm wide on ${name}`, async () => {
      await tab.restore({ card: { title: "Happy birthday", message: "", size: "card" } });
      const widths = (await mazeWidths(tab, paper)).map((it) => Number(it.toFixed(1)));
      assert.deepEqual(widths.map((it) => least <= it && it <= most), [true, true], `${widths} cm`);
      assert.deepEqual(await printedSheets(tab, paper), [puzzle, answer]);
    });
  }

  // The line to cut along is 12.24 cm wide, of which the maze has 11.3.
  for (const [wording, greeting] of Object.entries(greetings)) {
    await test(`on any paper, an insert with ${wording} keeps its size or fills the margins`, async () => {
      await tab.restore({ card: { ...greeting, size: "card" } });
      for (let width = 4; width <= 11; width += 0.5) {
        const paper = [width, 1.4 * width];
        const expected = 11.3 * Math.min(1, (width * inch - 2 * margin) / 12.24);
        const widths = await mazeWidths(tab, paper);
        const misses = widths.map((it) => Math.abs(it - expected) > 0.1);
        assert.deepEqual(misses, [false, false], `${widths} cm on paper that's ${width} inches wide`);
        assert.equal(await pageCount(tab, paper), 2, `on paper that's ${width} inches wide`);
      }
    });
  }

  const buttons = { "Print the puzzle alone": puzzle, "Print the answer alone": answer };
  for (const [button, sheet] of Object.entries(buttons)) {
    for (const size of ["page", "card"]) {
      for (const [name, paper] of Object.entries(papers)) {
        await test(`“${button}” gives a ${size} on one sheet of ${name}, just once`, async () => {
          await tab.restore({ card: { ...greetings["the longest title and message"], size } });
          await tab.run(() => {
            window.print = () => (window.sheets = document.querySelectorAll(".printout .sheet").length);
          });
          await tab.click("Print");
          assert.deepEqual(await printedSheets(tab, paper, () => tab.click(button)), [sheet]);
          assert.equal(await tab.run(() => window.sheets), 1);
          assert.deepEqual(await printedSheets(tab, paper), [puzzle, answer]);

          // This time the browser never prints what it's first asked to.
          await tab.click(button);
          await tab.click("Print both sheets");
          assert.equal(await tab.run(() => window.sheets), 2);
        });
      }
    }
  }

  await test("a friend's link prints the puzzle alone", async () => {
    await tab.visit("#maze...2.2.eeessww.1.1.classic");
    assert.deepEqual(await printedSheets(tab, papers.A4), [puzzle]);
  });
});
