import assert from "node:assert/strict";
import { inflateSync } from "node:zlib";

// Reads the one kind of PNG that Chromium makes, and returns a function that gives a pixel's color.
export function decodePng(png) {
  assert.deepEqual([...png.subarray(24, 29)], [8, 2, 0, 0, 0], "it should be plain 8-bit RGB");
  const parts = [];
  for (let at = 8; at < png.length; at += png.readUInt32BE(at) + 12) {
    if (png.toString("latin1", at + 4, at + 8) === "IDAT") {
      parts.push(png.subarray(at + 8, at + 8 + png.readUInt32BE(at)));
    }
  }

  // Each row begins with a byte that says how its other bytes were predicted.
  const bytes = inflateSync(Buffer.concat(parts));
  const stride = 1 + 3 * png.readUInt32BE(16);
  for (let row = 0; row < bytes.length; row += stride) {
    for (let at = row + 1; at < row + stride; at++) {
      const left = at > row + 3 ? bytes[at - 3] : 0;
      const above = row > 0 ? bytes[at - stride] : 0;
      const corner = row > 0 && at > row + 3 ? bytes[at - stride - 3] : 0;
      bytes[at] += predictors[bytes[row]](left, above, corner);
    }
  }

  return (x, y) => bytes.subarray(y * stride + 3 * x + 1, y * stride + 3 * x + 4);
}

const predictors = [
  () => 0,
  (left) => left,
  (_, above) => above,
  (left, above) => (left + above) >> 1,
  (left, above, corner) => {
    const miss = (value) => Math.abs(left + above - corner - value);
    return [above, corner].reduce((best, it) => (miss(it) < miss(best) ? it : best), left);
  },
];
