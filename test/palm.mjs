#!/usr/bin/env node
// Rests a hand on the built page while a pen draws, since Stet's page tests have no pen.
import assert from "node:assert/strict";
import { test } from "node:test";
import { withTab } from "./support/chromium.mjs";
import { designOf, loop } from "./support/strokes.mjs";

const note = (tab) => tab.run(() => document.querySelector(".panel .note").textContent);
const hasHint = (tab) => tab.run(() => document.body.textContent.includes("Hold down and drag"));

// A pen, and fingers that each have a number. Places are on the sheet.
class Hand {
  fingers = new Map();

  constructor(tab) {
    this.tab = tab;
  }

  async draw(...places) {
    await this.tab.point("mousePressed", places[0], "pen");
    for (const place of places.slice(1)) await this.tab.point("mouseMoved", place, "pen");
    await this.tab.point("mouseReleased", places.at(-1), "pen");
  }

  land(id, place) {
    return this.#touch("touchStart", id, place);
  }

  async slide(id, [x, y]) {
    const [fromX, fromY] = this.fingers.get(id);
    for (const share of [0.25, 0.5, 0.75, 1]) {
      await this.#touch("touchMove", id, [fromX + share * (x - fromX), fromY + share * (y - fromY)]);
    }
  }

  async lift(id) {
    await this.#touch("touchEnd", id, this.fingers.get(id));
    this.fingers.delete(id);
  }

  async #touch(type, id, place) {
    this.fingers.set(id, place);
    const { x, y, width } = await this.tab.box(".board > svg");
    const touchPoints = [...this.fingers]
      .filter(([other]) => type !== "touchEnd" || other === id)
      .map(([id, [across, down]]) => ({ id, x: x + (across * width) / 960, y: y + (down * width) / 960 }));
    await this.tab.send("Input.dispatchTouchEvent", { type, touchPoints });
    await this.tab.run(() => new Promise(requestAnimationFrame));
  }
}

// Each test has a browser of its own, since a tab that's been touched and reloaded hears no touches.
function onATablet(title, steps) {
  return test(title, () =>
    withTab(async (tab) => {
      const tablet = { width: 800, height: 1100, deviceScaleFactor: 1, mobile: true };
      await tab.send("Emulation.setDeviceMetricsOverride", tablet);
      await tab.send("Emulation.setTouchEmulationEnabled", { enabled: true, maxTouchPoints: 5 });
      await tab.restore({ design: designOf(loop, "classic") });
      await steps(tab, new Hand(tab));
    }),
  );
}

for (const slides of [true, false]) {
  await onATablet(`a pen draws past a palm that ${slides ? "slides" : "stays still"}`, async (tab, hand) => {
    await hand.land(1, [850, 650]);
    await hand.draw([200, 140], [200, 500], [600, 500]);
    if (slides) await hand.slide(1, [650, 650]);
    await hand.lift(1);
    assert.match(await note(tab), /It takes 18 steps/);
    assert.equal(await hasHint(tab), false);
    await tab.click("Undo");
    assert.match(await note(tab), /It takes 40 steps/);
  });
}

await onATablet("a pen solves past a palm", async (tab, hand) => {
  await tab.click("Solve");
  await hand.land(1, [850, 650]);
  await hand.draw([100, 380], [500, 380]);
  assert.match(await note(tab), /^10 steps from the dot/);
  await hand.slide(1, [300, 380]);
  await hand.lift(1);
  assert.match(await note(tab), /^10 steps from the dot/);
});
