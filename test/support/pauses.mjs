// Measures how long the page is held. That's the time that its own thread works for, so that other
// scripts don't count, and it's scaled down on a machine that's slower than an ordinary desktop.
import assert from "node:assert/strict";

const aboutTwoSeconds = 2.5;

// What `chore` takes on an ordinary desktop.
const choreSeconds = 0.15;

function chore() {
  const lists = new Map();
  for (let i = 0; i < 2e6; i++) lists.set(i % 5000, [{ i }, Math.sqrt(i)]);
}

async function secondsFor(tab, act) {
  const now = async () => {
    const { metrics } = await tab.send("Performance.getMetrics");
    return metrics.find((it) => it.name === "ThreadTime").value;
  };
  await tab.send("Performance.enable");
  const [start, visits] = [await now(), tab.visits];
  await act();
  await tab.run(() => new Promise(requestAnimationFrame));

  // The count starts again at each visit.
  return (await now()) - (tab.visits === visits ? start : 0);
}

export async function expectQuick(tab, what, act) {
  const slowness = Math.max(1, (await secondsFor(tab, () => tab.run(chore))) / choreSeconds);
  const seconds = (await secondsFor(tab, act)) / slowness;
  assert.ok(0 < seconds && seconds < aboutTwoSeconds, `${what} held the page for ${seconds.toFixed(1)} s`);
}
