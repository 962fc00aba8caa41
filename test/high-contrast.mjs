#!/usr/bin/env node
// With forced colors on, the pads still show what's lit and what was missed.
import assert from "node:assert/strict";
import { withPage } from "./support/page.mjs";

// Returns each pad's pixels as the screen shows them, from 0 for black to 1 for white.
async function padPictures(page) {
  const { data } = await page.send("Page.captureScreenshot");
  return page.run(async data => {
    const picture = await createImageBitmap(new Blob([Uint8Array.from(atob(data), it => it.charCodeAt(0))]));
    const canvas = new OffscreenCanvas(picture.width, picture.height).getContext("2d");
    canvas.drawImage(picture, 0, 0);
    return Object.fromEntries(player.boxes(".pad").map(({ x, y, width, height }, at) => {
      const { data } = canvas.getImageData(x, y, width, height);
      const gray = i => (data[i * 4] + data[i * 4 + 1] + data[i * 4 + 2]) / 765;
      return [player.moves[at], Array.from({ length: data.length / 4 }, (_, i) => gray(i))];
    }));
  }, data);
}

const mean = numbers => numbers.reduce((a, b) => a + b) / numbers.length;

function standingOut(pads) {
  const isApart = (a, b) => Math.abs(mean(pads[a]) - mean(pads[b])) > 0.5;
  const moves = Object.keys(pads);
  return moves.filter(move => moves.every(other => other === move || isApart(move, other)));
}

// The share of a pad's pixels that have plainly changed.
const change = (before, after) => mean(before.map((gray, i) => Number(Math.abs(gray - after[i]) > 0.2)));

await withPage(async page => {
  for (const scheme of ["light", "dark"]) {
    await page.open([320, 568]);
    await page.send("Emulation.setEmulatedMedia", {
      features: [{ name: "forced-colors", value: "active" }, { name: "prefers-color-scheme", value: scheme }],
    });

    await page.run(() => player.press("Swing"));
    assert.deepEqual(standingOut(await padPictures(page)), ["Swing"], `Swing isn't lit in the ${scheme} scheme`);

    // Every call of the warm-up, slip or not, lights its own pad in just one way.
    await page.run(() => player.go());
    const looks = new Map();
    while (await page.run(() => player.isDancing())) {
      const call = await page.run(() => player.lit());
      const pads = await padPictures(page);
      assert.deepEqual(standingOut(pads), [call], `${call} isn't lit in the ${scheme} scheme`);
      if (!looks.has(call)) {
        looks.set(call, pads);
        for (const wrong of Object.keys(pads).filter(move => move !== call)) {
          await page.run(wrong => player.press(wrong).then(() => player.wait(100)), wrong);
          const stumbled = await padPictures(page);
          assert.deepEqual(standingOut(stumbled), [call], `a stumble on ${wrong} hides ${call}`);
          for (const move of Object.keys(pads)) {
            assert.equal(change(pads[move], stumbled[move]) > 0.08, move === wrong, `${move}, with ${wrong} missed`);
          }
        }
      }

      assert.equal(Math.max(...Object.keys(pads).map(move => change(looks.get(call)[move], pads[move]))), 0);
      await page.run(() => player.answer());
    }

    assert.equal(looks.size, 4);
    await page.run(async () => {
      await player.go();
      while (!player.isHiccup()) await player.answer();
    });

    const grays = Object.values(await padPictures(page)).map(mean);
    assert.ok(Math.max(...grays) - Math.min(...grays) < 0.05, `a pad stands out at a hiccup in the ${scheme} scheme`);
  }
});
