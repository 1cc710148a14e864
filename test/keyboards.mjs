#!/usr/bin/env node
// Presses the keys of other keyboards in Chromium. A page test can't give a key another place.
import assert from "node:assert/strict";
import { withTab } from "./support/browser.mjs";
import { click, waitFor } from "./support/scenes.mjs";

const [alt, ctrl, meta, shift] = [1, 2, 4, 8];

await withTab(async (tab) => {
  const text = (selector) => tab.run(`return document.querySelector("${selector}").textContent`);
  const state = async () => [await text(".ballasts [aria-pressed=true] strong"), await text("#shove")];

  // Any modifier is let go before the key.
  async function press(key, code, modifiers = 0) {
    const typed = modifiers & ~shift ? {} : { text: key };
    await tab.send("Input.dispatchKeyEvent", { type: "keyDown", key, code, modifiers, ...typed });
    await tab.send("Input.dispatchKeyEvent", { type: "keyUp", key, code });
    await waitFor(tab, ".game");
  }

  await tab.visit("/");
  await waitFor(tab, ".chamber");

  for (const [key, code, modifiers, ballast] of [
    ["é", "Digit2", 0, "Sand"], // French
    ["š", "Digit3", 0, "Iron"], // Czech
    ["&", "Digit1", 0, "Empty"], // French
    ["3", "Digit3", shift, "Iron"], // French or Czech
    ["2", "Numpad2", 0, "Sand"],
    ["!", "Digit1", shift, "Sand"], // US
    ["+", "Digit1", 0, "Empty"], // Czech
  ]) {
    await press(key, code, modifiers);
    assert.deepEqual(await state(), [ballast, "Shove"], `${key} on ${code}`);
  }

  // The Czech 1 and the Thai 3 are also the map's keys for zooming.
  await tab.run("document.querySelector('[aria-label=Map]').focus()");
  await press("-", "Digit3");
  assert.deepEqual(await state(), ["Iron", "Shove"]);
  await press("+", "Digit1", ctrl);
  assert.deepEqual(await state(), ["Iron", "Shove"]);
  await press("+", "Digit1");
  assert.deepEqual(await state(), ["Empty", "Shove"]);
  assert.equal(await tab.run("return document.querySelector('[aria-label=\"Zoom out\"]').ariaDisabled"), "false");

  // The map keeps a press that zooms it, so that shortcut waits for the release. At the zoom's limit
  // it acts on the press, and not again.
  for (const expected of [["Sand", "Empty"], ["Empty", "Sand"]]) {
    const after = [];
    for (const type of ["keyDown", "keyUp"]) {
      await click(tab, "[aria-label^=Sand]");
      await tab.send("Input.dispatchKeyEvent", { type, key: "+", code: "Digit1" });
      await waitFor(tab, ".game");
      after.push((await state())[0]);
    }

    assert.deepEqual(after, expected);
  }

  await press("1", "Digit1");

  for (const modifiers of [ctrl, alt, meta, ctrl | alt]) {
    for (const [key, code] of [["é", "Digit2"], ["š", "Digit3"], ["2", "Digit2"], ["ы", "KeyS"], ["s", "KeyS"]]) {
      await press(key, code, modifiers);
      assert.deepEqual(await state(), ["Empty", "Shove"], `${key} with the modifiers ${modifiers}`);
    }
  }

  // Behind the list of mines, and then in its field.
  await click(tab, ".level", ".mine");
  for (const focusing of ["", "document.activeElement.blur()", "document.querySelector('#code').focus()"]) {
    await tab.run(focusing);
    await press("ы", "KeyS");
    await press("é", "Digit2");
    assert.deepEqual(await state(), ["Empty", "Shove"], `in the list, after ${focusing}`);
  }

  assert.equal(await tab.run("return document.querySelector('#code').value"), "ыé");
  await click(tab, "dialog header button");

  await press("o", "KeyS"); // Dvorak
  assert.deepEqual(await state(), ["Empty", "Shove"]);
  await press("ы", "KeyS"); // Russian
  assert.deepEqual(await state(), ["Empty", "Skip"]);
  await waitFor(tab, ".ranges");
  assert.equal(await text(".headline"), "Notches 20–28: Emerald");
  await press("s", "Semicolon"); // Dvorak
  assert.deepEqual(await state(), ["Empty", "Skip"]);
  assert.equal(await text(".tally span:last-child strong"), "1 shove");
});
