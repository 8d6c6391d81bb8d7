// A touch screen, and a hand to use on it. Places are on the sheet.
import { test } from "node:test";
import { setTimeout as sleep } from "node:timers/promises";
import { withTab } from "./chromium.mjs";
import { designOf, loop } from "./strokes.mjs";

export const onAPhone = (title, steps) => onATouchScreen(390, 800, title, steps);
export const onATablet = (title, steps) => onATouchScreen(800, 1100, title, steps);

// A test that begins with the loop drawn. Each has a browser of its own, since a tab that's been
// touched and reloaded hears no touches.
function onATouchScreen(width, height, title, steps) {
  return test(title, () =>
    withTab(async (tab) => {
      await tab.resize(width, height, { mobile: true });
      await tab.send("Emulation.setTouchEmulationEnabled", { enabled: true, maxTouchPoints: 5 });
      await tab.restore({ design: designOf(loop, "classic") });
      await steps(tab, new Hand(tab));
    }),
  );
}

const partWay = (from, to, share) => from.map((start, axis) => start + share * (to[axis] - start));

// A stylus, and fingers that each have a number.
class Hand {
  fingers = new Map();

  constructor(tab) {
    this.tab = tab;
  }

  stylus(type, place) {
    return this.tab.point(type, place, "pen");
  }

  async drawWithStylus(...places) {
    await this.stylus("mousePressed", places[0]);
    for (const place of places.slice(1)) await this.stylus("mouseMoved", place);
    await this.stylus("mouseReleased", places.at(-1));
  }

  land(id, place) {
    return this.#put("touchStart", id, place);
  }

  async slide(id, to) {
    const from = this.fingers.get(id);
    for (const share of [0.25, 0.5, 0.75, 1]) await this.#put("touchMove", id, partWay(from, to, share));
  }

  async lift(id) {
    await this.#send("touchEnd", [[id, this.fingers.get(id)]], await this.tab.sheetToScreen());
    this.fingers.delete(id);
  }

  // Each finger has a list of places. They all land, go along their lists together, and lift.
  async sweep(...lists) {
    // The places are where the sheet was when the fingers landed, however it then zooms.
    const toScreen = await this.tab.sheetToScreen();
    const steps = 10;
    for (let at = 0; at <= steps * (lists[0].length - 1); at++) {
      const fingers = lists.map((places, id) => {
        const [from, to] = [Math.floor, Math.ceil].map((round) => places[round(at / steps)]);
        return [id, partWay(from, to, (at % steps) / steps)];
      });
      await this.#send(at ? "touchMove" : "touchStart", fingers, toScreen);
    }

    // The fingers stop before they lift, or the page would go on sliding.
    await sleep(300);
    await this.#send("touchEnd", [], toScreen);
  }

  async #put(type, id, place) {
    this.fingers.set(id, place);
    await this.#send(type, [...this.fingers], await this.tab.sheetToScreen());
  }

  async #send(type, fingers, toScreen) {
    const touchPoints = fingers.map(([id, place]) => ({ id, ...toScreen(place) }));
    await this.tab.send("Input.dispatchTouchEvent", { type, touchPoints });
    await this.tab.run(() => new Promise(requestAnimationFrame));
  }
}
