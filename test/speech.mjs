#!/usr/bin/env node
// All that Jeb says can be read.
import assert from "node:assert/strict";
import { withPage } from "./support/page.mjs";

const typeSize = () => parseFloat(getComputedStyle(document.querySelector(".speech p")).fontSize);

await withPage(async page => {
  for (const size of [[667, 375], [568, 320], [320, 568]]) {
    await page.open(size);
    const offer = await page.run(async () => {
      for (let round = 1; round <= 4; round++) {
        await player.go();
        await player.danceRound();
      }

      return player.speech();
    });

    assert.match(offer, /three more rounds/);
    const px = await page.run(typeSize);
    assert.ok(px >= 12, `on ${size.join(" × ")}, the offer is in type of ${px} px`);
  }
});
