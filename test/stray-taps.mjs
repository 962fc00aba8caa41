#!/usr/bin/env node
// A tap that's meant for a pad never makes a choice.
import assert from "node:assert/strict";
import { withPage } from "./support/page.mjs";
import { isInside, overlap, tour } from "./support/tour.mjs";

const screen = () => document.querySelector("main").innerText;

function middleAndCorners({ left, top, right, bottom }) {
  const corners = [left + 1, right - 1].flatMap(x => [top + 1, bottom - 1].map(y => [x, y]));
  return [[(left + right) / 2, (top + bottom) / 2], ...corners];
}

await withPage(async page => {
  for (const size of [[667, 375], [568, 320], [640, 360], [667, 331], [320, 568]]) {
    await page.open(size);
    const pads = await page.run(async () => {
      await player.danceRounds(3);
      await player.go();
      const pads = player.boxes(".pad");
      await player.danceRound();
      return pads;
    });

    const offer = await page.run(screen);
    assert.match(offer, /Dance the encore/);
    for (const ms of [450 - 240, 5000]) {
      await page.run(ms => player.wait(ms), ms);
      for (const [x, y] of pads.flatMap(middleAndCorners)) {
        await page.tap(x, y);
        assert.equal(await page.run(screen), offer, `on ${size.join(" × ")}, a tap at ${x}, ${y} made a choice`);
      }
    }

    const [encore] = await page.run(() => player.boxes("footer .go"));
    await page.tap(...middleAndCorners(encore)[0]);
    assert.match(await page.run(screen), /Round 5 of 7/);
  }

  // Whatever the hall shows, the pads stay put and no other button comes near them. Nothing scrolls,
  // which would move them too.
  const places = new Map();
  await tour(page, async (window, where) => {
    const { pads, buttons, choices, scrolling } = await page.run(() => ({
      pads: player.boxes(".pad"),
      buttons: player.boxes("button:not(.pad)"),
      choices: player.boxes("footer button, dialog button"),
      scrolling: [...document.querySelectorAll("html, .hall > footer, dialog")]
        .filter(it => it.scrollHeight > it.clientHeight || it.scrollWidth > it.clientWidth)
        .map(it => it.localName),
    }));

    const size = JSON.stringify(window);
    if (!places.has(size)) places.set(size, pads);
    assert.deepEqual(pads, places.get(size), `${where}, the pads moved`);
    assert.deepEqual(scrolling, [], `${where}, the ${scrolling} scrolls`);
    assert.ok([...pads, ...choices].every(box => isInside(box, window)), `${where}, a button is off the screen`);
    assert.ok(!buttons.some(button => pads.some(pad => overlap(button, pad, 8))), `${where}, a button is by a pad`);
  });
});
