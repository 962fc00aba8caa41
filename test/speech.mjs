#!/usr/bin/env node
// All that Jeb says can be read.
import assert from "node:assert/strict";
import { withPage } from "./support/page.mjs";
import { isInside, overlap, tour } from "./support/tour.mjs";

const typeSize = () => parseFloat(getComputedStyle(document.querySelector(".speech p")).fontSize);

function boxes() {
  const words = document.createRange();
  words.selectNodeContents(document.querySelector(".speech p"));
  return {
    words: words.getBoundingClientRect().toJSON(),
    bubble: player.boxes(".speech p")[0],
    stage: player.boxes(".stage")[0],
    buttons: player.boxes(".hall button"),
  };
}

await withPage(async page => {
  for (const size of [[667, 375], [568, 320], [320, 568]]) {
    await page.open(size);
    const offer = await page.run(async () => {
      for (let round = 1; round <= 4; round++) {
        await player.go();
        await player.danceRound();
      }

      return player.speech();
    });

    assert.match(offer, /three more rounds/);
    const px = await page.run(typeSize);
    assert.ok(px >= 12, `on ${size.join(" × ")}, the offer is in type of ${px} px`);
  }

  const said = await tour(page, async (window, where) => {
    if (await page.run(() => player.speech()) === "") return;
    const px = await page.run(typeSize);
    const { words, bubble, stage, buttons } = await page.run(boxes);
    assert.ok(px >= 12, `${where}, the type is ${px} px`);
    assert.ok(isInside(words, bubble), `${where}, the words spill out of the bubble`);
    assert.ok(isInside(bubble, stage) && isInside(bubble, window), `${where}, the bubble is cut off`);
    assert.ok(!buttons.some(button => overlap(button, bubble)), `${where}, the bubble is on a button`);
  });

  // He has two welcomes, a lead-in, a pause and seven rests. Then each move has its call, cheer and
  // correction, and there's the hiccup and the gap between calls.
  assert.equal(new Set(said).size, 11 + 4 * 3 + 2);
});
