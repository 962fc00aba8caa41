#!/usr/bin/env node
// A window that loses the focus pauses the dance, even though it stays in view.
import assert from "node:assert/strict";
import { withPage } from "./support/page.mjs";

// A frame takes the focus from its window just as another window would.
async function loseFocus() {
  const frame = document.body.appendChild(document.createElement("iframe"));
  frame.contentWindow.focus();
  await player.wait(0);
  return document.visibilityState;
}

const shown = () => ({ footer: document.querySelector("footer p")?.textContent, lit: player.lit() ?? null });
const paused = { footer: "The dance is paused.", lit: null };

await withPage(async page => {
  await page.open([1280, 720]);
  await page.run(() => player.go());
  const call = await page.run(() => player.lit());
  assert.ok(call, "no move is lit");

  assert.equal(await page.run(loseFocus), "visible");
  assert.deepEqual(await page.run(shown), paused);

  await page.run(() => player.press("Escape").then(() => player.wait(5000)));
  assert.deepEqual(await page.run(shown), paused);

  await page.run(() => player.go("Keep dancing"));
  assert.equal(await page.run(() => player.lit()), call);
});
