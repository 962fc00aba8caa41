// Takes the page through everything that the hall can show, on many screens.

// These have the smallest screens, and those on each side of where the layout changes.
const sizes = [
  ...[320, 331, 360, 375, 414, 480, 481, 544, 545].flatMap(side => [[side, 568], [568, side]]),
  [568, 568], [640, 360], [667, 331], [667, 375], [375, 667], [844, 390], [390, 844],
  [767, 481], [768, 481], [768, 545], [768, 1024], [1280, 320], [320, 1280], [1280, 720],
];

export const overlap = (a, b, margin = 0) =>
  a.left < b.right + margin && b.left < a.right + margin && a.top < b.bottom + margin && b.top < a.bottom + margin;

export const isInside = (a, b) => a.left >= b.left && a.right <= b.right && a.top >= b.top && a.bottom <= b.bottom;

// This runs in the page. It dances until Jeb says something new, or the round is over. Its guesses
// go round the moves, so that he both cheers and corrects each one.
async function danceOn(said) {
  while (player.isDancing() && said.includes(player.speech())) await player.step(player.moves[player.heard.length % 4]);
}

// Calls `look` for each scene at each size, with the screen's box and words that name them both.
// Returns all that Jeb said.
export async function tour(page, look) {
  const said = [];
  async function after(step, ...values) {
    await page.run(step, ...values);
    said.push(await page.run(() => player.speech()));
    for (const [width, height] of sizes) {
      await page.resize([width, height]);
      await look({ left: 0, top: 0, right: width, bottom: height }, `at "${said.at(-1)}" on ${width} × ${height}`);
    }
  }

  const click = label => player.click(label);
  await page.open(sizes[0]);
  await after(() => {});
  await after(click, "Start the dance");
  for (const label of ["Pause", "Leave early"]) await after(click, label);
  await page.run(click, "Stay");
  for (let round = 1; round <= 7; round++) {
    await page.run(() => player.go());
    while (await page.run(() => player.isDancing())) await after(danceOn, said);
  }

  for (const label of ["Hear him out", "They seemed random", ...Array(8).fill("No idea")]) {
    await page.run(click, label);
  }

  await after(click, "Dance again");
  return said;
}
