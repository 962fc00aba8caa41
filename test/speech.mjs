#!/usr/bin/env node
// All that Jeb says can be read.
import assert from "node:assert/strict";
import { withPage } from "./support/page.mjs";
import { isInside, overlap, tour } from "./support/tour.mjs";

const typeSize = () => parseFloat(getComputedStyle(document.querySelector(".speech p")).fontSize);

function boxes() {
  const words = document.createRange();
  words.selectNodeContents(document.querySelector(".speech p"));
  return {
    words: words.getBoundingClientRect().toJSON(),
    bubble: player.boxes(".speech p")[0],
    stage: player.boxes(".stage")[0],
    buttons: player.boxes(".hall button"),
  };
}

await withPage(async page => {
  const said = await tour(page, async (window, where) => {
    if (await page.run(() => player.speech()) === "") return;
    const px = await page.run(typeSize);
    const { words, bubble, stage, buttons } = await page.run(boxes);
    assert.ok(px >= 12, `${where}, the type is ${px} px`);
    assert.ok(isInside(words, bubble), `${where}, the words spill out of the bubble`);
    assert.ok(isInside(bubble, stage) && isInside(bubble, window), `${where}, the bubble is cut off`);
    assert.ok(!buttons.some(button => overlap(button, bubble)), `${where}, the bubble is on a button`);
  });

  assert.ok(said.some(line => line.includes("three more rounds")), "the tour missed the offer");

  // He has two welcomes, a lead-in, a pause and seven rests. Then each move has its call, cheer and
  // correction, and there's the hiccup and the gap between calls.
  assert.equal(new Set(said).size, 11 + 4 * 3 + 2);
});
