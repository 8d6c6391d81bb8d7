#!/usr/bin/env node
// Rests a hand on the built page while a stylus draws, since Stet's page tests have no stylus.
import assert from "node:assert/strict";
import { seeded } from "./support/strokes.mjs";
import { onATablet } from "./support/touches.mjs";

const hasHint = (tab) => tab.run(() => document.body.textContent.includes("Hold down and drag"));

for (const slides of [true, false]) {
  await onATablet(`a stylus draws past a palm that ${slides ? "slides" : "stays still"}`, async (tab, hand) => {
    await hand.land(1, [850, 650]);
    await hand.drawWithStylus([200, 140], [200, 500], [600, 500]);
    if (slides) await hand.slide(1, [650, 650]);
    await hand.lift(1);
    assert.match(await tab.note(), /It takes 18 steps/);
    assert.equal(await hasHint(tab), false);
    await tab.click("Undo");
    assert.match(await tab.note(), /It takes 40 steps/);
  });
}

await onATablet("a stylus solves past a palm", async (tab, hand) => {
  await tab.click("Solve");
  await hand.land(1, [850, 650]);
  await hand.drawWithStylus([100, 380], [500, 380]);
  assert.match(await tab.note(), /^10 steps from the dot/);
  await hand.slide(1, [300, 380]);
  await hand.lift(1);
  assert.match(await tab.note(), /^10 steps from the dot/);
});

// Shuffles lists of actions together, and keeps each one's own order.
function mingled(pick, ...lists) {
  const actions = [];
  for (let left; (left = lists.filter((it) => it.length > 0)).length > 0; ) {
    actions.push(left[Math.floor(pick(0, left.length))].shift());
  }
  return actions;
}

// Up to three touches come and go round one stroke of the stylus, and each is down for part of it.
// They're on the route, elsewhere on the sheet, or below it.
function palmsRound(seed, hand, [from, ...places]) {
  const pick = seeded(seed);
  const somewhere = () =>
    [[pick(100, 500), 380], [pick(50, 900), pick(50, 700)], [pick(200, 900), 760]][Math.floor(pick(0, 3))];
  const stylus = (type, place) => () => hand.stylus(type, place);
  const [before, during, after] = [[], [places.map((it) => stylus("mouseMoved", it))], []];
  for (let id = 1; id <= 1 + (seed % 3); id++) {
    const slide = () => hand.slide(id, somewhere());
    const [early, meanwhile, late] = [[], [slide], [slide]];

    // Until the stylus lands they're fingers, so only one moves, and it doesn't scroll the page.
    if (id === 1 && pick(0, 1) < 0.7) {
      early.push(() => hand.land(id, [100, 380]), () => hand.slide(id, [pick(180, 500), 380]));
    } else {
      (pick(0, 1) < 0.5 ? early : meanwhile).unshift(() => hand.land(id, somewhere()));
    }

    if (pick(0, 1) < 0.7) after.push([...late, () => hand.lift(id)]);
    else meanwhile.push(() => hand.lift(id));
    before.push(...early);
    during.push(meanwhile);
  }

  return [
    ...before,
    stylus("mousePressed", from),
    ...mingled(pick, ...during),
    stylus("mouseReleased", places.at(-1)),
    ...mingled(pick, ...after),
  ];
}

const view = (tab) => tab.run(() => [visualViewport.scale, scrollY]);

// The stylus's stroke, what the page then says, and the button that takes it back.
const strokes = {
  "on Draw": { step: "Draw", places: [[200, 140], [200, 500], [600, 500]], said: /It takes 18 steps/, back: "Undo" },
  "on Solve": { step: "Solve", places: [[100, 380], [140, 380]], said: /^1 step from/, back: "Start again" },
  "away from Solve's route": { step: "Solve", places: [[820, 100], [860, 100]], said: /^0 steps from/ },
  "below Draw's sheet": { step: "Draw", places: [[800, 735], [805, 735]], said: /It takes 40 steps/ },
  "below Solve's sheet": { step: "Solve", places: [[800, 735], [805, 735]], said: /^0 steps from/ },
};

for (const [turn, [where, { step, places, said, back }]] of Object.entries(strokes).entries()) {
  await onATablet(`whatever a palm does, only the stylus counts ${where}`, async (tab, hand) => {
    await tab.click(step);
    const atFirst = await tab.note();
    for (let seed = 6 * turn; seed < 6 * (turn + 1); seed++) {
      for (const act of palmsRound(seed, hand, places)) await act();
      assert.match(await tab.note(), said, `with seed ${seed}: ${await tab.note()}`);
      assert.deepEqual([await view(tab), await hasHint(tab)], [[1, 0], false]);
      if (back) await tab.click(back);
      assert.equal(await tab.note(), atFirst);
    }

    await tab.visit();
    await tab.click(step);
    assert.equal(await tab.note(), atFirst);
  });
}

await onATablet("a touch that landed on a palm's own wet line doesn't zoom once that's dropped", async (tab, hand) => {
  await hand.land(1, [100, 380]);
  await hand.slide(1, [500, 380]);
  await hand.land(2, [400, 380]);
  await hand.drawWithStylus([200, 140], [200, 500], [600, 500]);
  await hand.slide(2, [100, 100]);
  assert.deepEqual(await view(tab), [1, 0]);
});

await onATablet("once the stylus has lifted, a new finger draws, even beside the palm", async (tab, hand) => {
  await hand.land(1, [850, 650]);
  await hand.drawWithStylus([200, 140], [200, 500], [600, 500]);
  await hand.land(2, [100, 100]);
  await hand.slide(1, [650, 650]);
  await hand.slide(2, [500, 100]);
  for (const id of [2, 1]) await hand.lift(id);
  assert.match(await tab.note(), /It takes 10 steps/);
  assert.deepEqual(await view(tab), [1, 0]);

  // With the palm gone, two fingers zoom again.
  await hand.land(1, [400, 380]);
  await hand.land(2, [560, 380]);
  for (const apart of [60, 120, 180]) {
    await hand.slide(1, [400 - apart, 380]);
    await hand.slide(2, [560 + apart, 380]);
  }
  assert.ok((await view(tab))[0] > 1.2);
});
