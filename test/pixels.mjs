#!/usr/bin/env node
// Solves the built page's mazes as a person has to, from nothing but a picture. The page tests read
// the SVG's paths, and so can't tell that a style has hidden a wall or that a layer covers a rail.
import assert from "node:assert/strict";
import { test } from "node:test";
import { withTab } from "./support/chromium.mjs";
import { isGreen, isInk, isRed, isWhite, isYellow } from "./support/colors.mjs";
import { designOf } from "./support/strokes.mjs";

const gridColumns = { gentle: 16, classic: 24, tricky: 32, fiendish: 40 };
const steps = { n: [0, -1], e: [1, 0], s: [0, 1], w: [-1, 0] };
const opposites = { n: "s", e: "w", s: "n", w: "e" };

// This line fits every grid. It crosses itself twice, by a bridge of each direction.
const start = [1, 5];
const line = "eeeeeeeeeeennnwwwsssssswwwwwnnnnnnneee";

const next = ([column, row], side) => [column + steps[side][0], row + steps[side][1]];
const lineCells = [...line].reduce((cells, side) => [...cells, next(cells.at(-1), side)], [start]);

class Sight {
  static async of(tab, selector, columns) {
    return new Sight(await tab.picture(selector, 48 * columns), columns);
  }

  constructor(picture, columns) {
    const rows = (columns * 3) / 4;
    this.cells = Array.from({ length: columns * rows }, (_, i) => [i % columns, (i / columns) | 0]);

    // The color that's `ahead` of a cell's middle toward a side, and `aside` from there, in cells.
    this.color = ([column, row], side = "n", ahead = 0, aside = 0) => {
      const [across, down] = steps[side];
      return picture(
        (column + 0.5 + across * ahead + down * aside) / columns,
        (row + 0.5 + down * ahead + across * aside) / rows,
      );
    };
  }

  // The dot and the star are looked for off center, since the pencil's tip may be on the middle.
  mark(cell) {
    return this.color(cell, "n", 0.28);
  }

  only(isColor) {
    const found = this.cells.filter((cell) => isColor(this.mark(cell)));
    assert.equal(found.length, 1, `just one cell should pass ${isColor.name}`);
    return found[0];
  }

  // A corridor leaves a cell between two walls that run on into the next.
  doors(cell) {
    const isWall = (side, aside) => [0.47, 0.53].every((it) => isInk(this.color(cell, side, it, aside)));
    return Object.keys(steps).filter((side) => isWall(side, -0.325) && isWall(side, 0.325));
  }

  // The sides that can be reached from the cell's middle without crossing ink.
  clearSides(cell) {
    const way = Array.from({ length: 39 }, (_, i) => i / 100);
    return Object.keys(steps).filter((side) => !way.some((it) => isInk(this.color(cell, side, it))));
  }

  // The ways on for someone who has come into a cell by `heading`.
  waysOn(cell, heading) {
    const [middle, doors] = [this.color(cell), this.doors(cell)];
    if (!isGreen(this.mark(cell)) && !isYellow(this.mark(cell))) {
      const clear = this.clearSides(cell);
      assert.ok(isWhite(middle) || isRed(middle), `cell ${cell} should have a floor`);
      if (doors.length === 4 && ["ns", "ew"].includes(clear.join(""))) return [heading];
      assert.deepEqual(clear, doors, `cell ${cell} should be walled in, but for its doors`);
    }
    return doors.filter((side) => side !== opposites[heading]);
  }

  // Walks every corridor from the dot, and returns each way to the star.
  solve() {
    const exit = `${this.only(isYellow)}`;
    const [routes, reached, passed] = [[], new Set(), new Set()];
    const pending = [[this.only(isGreen), ""]];
    for (const [cell, way] of pending) {
      reached.add(`${cell}`);
      if (`${cell}` === exit) routes.push(way);
      for (const side of this.waysOn(cell, way.at(-1))) {
        assert.ok(!passed.has(doorName(cell, side)), `there's a loop through cell ${cell}`);
        passed.add(doorName(cell, side));
        pending.push([next(cell, side), way + side]);
      }
    }
    assert.equal(reached.size, this.cells.length, "every cell should be reached");
    return routes;
  }

  redDoors() {
    const red = (cell) => this.doors(cell).filter((side) => isRed(this.color(cell, side, 0.49, 0.2)));
    return new Set(this.cells.flatMap((cell) => red(cell).map((side) => doorName(cell, side))));
  }
}

// A door has the same name from either side.
const doorName = (cell, side) => [`${cell}`, `${next(cell, side)}`].sort().join(" to ");

function expectLine(sight, { isShown }) {
  assert.deepEqual(sight.only(isGreen), start);
  assert.deepEqual(sight.solve(), [line]);
  const doors = [...line].map((side, i) => doorName(lineCells[i], side));
  assert.deepEqual(sight.redDoors(), new Set(isShown ? doors : []));
}

await withTab(async (tab) => {
  for (const [grid, columns] of Object.entries(gridColumns)) {
    const middle = (index) => ((index + 0.5) * 960) / columns;
    await tab.restore({ design: designOf(lineCells.map((cell) => cell.map(middle)), grid) });
    await tab.click("Solve");

    for (const scheme of ["light", "dark"]) {
      await test(`a ${grid} maze on a ${scheme} screen has the line as its one route`, async () => {
        await tab.emulate({ scheme });
        expectLine(await Sight.of(tab, ".board > svg", columns), { isShown: false });
      });
    }

    await test(`so has a ${grid} maze on paper, and only its answer sheet shows it`, async () => {
      await tab.emulate({ media: "print" });
      expectLine(await Sight.of(tab, ".printout .puzzle svg", columns), { isShown: false });
      expectLine(await Sight.of(tab, ".printout .answer svg", columns), { isShown: true });
    });
  }
});
