#!/usr/bin/env node
// Types words into the built page with real keys, and looks through all that a solver is given.
// Stet's page tests have no browser's own undo, and see only text that shows.
import assert from "node:assert/strict";
import { test } from "node:test";
import { withTab } from "./support/chromium.mjs";

await withTab(async (tab) => {
  const key = async (event) => {
    for (const type of ["keyDown", "keyUp"]) await tab.send("Input.dispatchKeyEvent", { type, ...event });
    await tab.run(() => new Promise(requestAnimationFrame));
  };
  const type = async (text) => {
    await tab.run(() => document.querySelector(".words input").select());
    for (const letter of text) await key({ key: letter, text: letter });
  };
  const enter = () => key({ key: "Enter", text: "\r", windowsVirtualKeyCode: 13 });
  const undo = () => key({ key: "z", code: "KeyZ", modifiers: 2, windowsVirtualKeyCode: 90 });
  const shown = () =>
    tab.run(() => ({
      field: document.querySelector(".words input").value,
      floor: document.querySelector(".board .floor").getAttribute("d"),
    }));
  const markup = (selector) => tab.run((it) => document.querySelector(it).outerHTML, selector);

  await test("Ctrl+Z undoes only typing in the field, and only a change outside it", async () => {
    const heart = await shown();
    await type("LEO");
    await enter();
    const leo = await shown();
    await type("Z");
    assert.deepEqual(await shown(), { ...leo, field: "Z" });
    await undo();
    assert.deepEqual(await shown(), leo);
    await tab.run(() => document.activeElement.blur());
    await undo();
    assert.deepEqual(await shown(), heart);
  });

  await test("the words are in the answer sheet, and in no markup that a solver gets", async () => {
    await type("oscar 9");
    await enter();
    await tab.click("Solve");
    assert.doesNotMatch(await markup(".step"), /oscar/i);
    await tab.click("Print");
    assert.match(await markup(".printout .answer"), /It spells OSCAR 9\./);
    for (const selector of ["head", ".preview .puzzle", ".printout .puzzle"]) {
      assert.doesNotMatch(await markup(selector), /oscar/i);
    }

    await tab.run(() => (navigator.clipboard.writeText = async (text) => void (window.copied = text)));
    await tab.click("Copy a link to the puzzle");
    await tab.until(() => window.copied !== undefined);
    const link = new URL(await tab.run(() => window.copied));
    assert.match(link.hash, /^#maze\.QSBtYXplIGZvciB5b3U\.\.\d+\.\d+\.[nesw]+\.1\.1\.tricky$/);
    assert.doesNotMatch(link.href, /oscar/i);

    // This browser still has the words saved, as one that's shared with the friend would.
    await tab.visit(link.hash);
    assert.match(await markup("html"), /Find the picture/);
    assert.doesNotMatch(await markup("html"), /oscar/i);
  });
});
