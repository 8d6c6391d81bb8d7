// Strokes for the scripts to share. A place is an [x, y] in the sheet's units.
import { createHash } from "node:crypto";

// It has 40 steps on Classic, and crosses itself once.
export const loop = [[100, 380], [500, 380], [500, 180], [300, 180], [300, 580], [700, 580]];

// How long a line the pen can draw, which is enough for every cell of the finest grid.
export const ink = 40 * 30 * 24;

export const times = (count, placeAt) => Array.from({ length: count }, (_, i) => placeAt(i));

// What the page saves of a stroke. Without `growth`, it has the settings of a first visit.
export function designOf(places, grid, growth) {
  return { stroke: places.map(([x, y]) => ({ x, y })), grid, growth };
}

// A function that picks a number between two others, in the same way on every run.
export function seeded(seed) {
  let count = 0;
  return (low, high) => {
    const bytes = createHash("sha256").update(`${seed} ${count++}`).digest();
    return low + ((high - low) * bytes.readUInt32BE()) / 2 ** 32;
  };
}
