#!/usr/bin/env node
// A tap that's meant for a pad never makes a choice.
import assert from "node:assert/strict";
import { withPage } from "./support/page.mjs";

const screen = () => document.querySelector("main").innerText;

function middleAndCorners({ left, top, right, bottom }) {
  const corners = [left + 1, right - 1].flatMap(x => [top + 1, bottom - 1].map(y => [x, y]));
  return [[(left + right) / 2, (top + bottom) / 2], ...corners];
}

await withPage(async page => {
  for (const size of [[667, 375], [568, 320], [640, 360], [667, 331], [320, 568]]) {
    await page.open(size);
    const pads = await page.run(async () => {
      let pads;
      for (let round = 1; round <= 4; round++) {
        await player.go();
        pads = player.boxes(".pad");
        await player.danceRound();
      }

      return pads;
    });

    const offer = await page.run(screen);
    assert.match(offer, /Dance the encore/);
    for (const ms of [450 - 240, 5000]) {
      await page.run(ms => player.wait(ms), ms);
      for (const [x, y] of pads.flatMap(middleAndCorners)) {
        await page.tap(x, y);
        assert.equal(await page.run(screen), offer, `on ${size.join(" × ")}, a tap at ${x}, ${y} made a choice`);
      }
    }

    const [encore] = await page.run(() => player.boxes("footer .go"));
    await page.tap(...middleAndCorners(encore)[0]);
    assert.match(await page.run(screen), /Round 5 of 7/);
  }
});
