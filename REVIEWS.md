# Reviews

## 2027-01-09, at 4a016b3

### Bug: a guesser who ignores the ring is told that they learned it

**Input.** Answer every call rightly, at an even pace. At each hiccup, leave out the call just heard, and of the other three guess the one that has gone longest without being a *hiccup's* answer. Break ties at random. That's the gambler's "it's due", and it uses nothing about which call follows which. Take the encore if it's offered, and answer "They seemed random" and "No idea".

**The right answer** is "Your feet aren't telling" on at least 99 nights in 100. SPEC.md claims learning "only when the results clearly exceed what guessing would explain", and the ending says that luck passes "on at most 1 night in 100". Its exception, like limit 2 in README.md, is for a way of guessing that happens to fit most of his rules. This one fits no rule, and is the same whichever ring he picks.

**What it did.** On about 1 night in 17 it says, for example, "Your feet already knew. You took the calls for random, and named 0 of his 8 rules. Yet you guessed 15 of his 24 hiccups", with "Luck alone gets 15 or more on about 1 night in 309". Someone who keeps count passes on 1 night in 5.

| Of the three possible calls, they guess | Right | Pass, of 10,000 | Taking the encore | On the built page, taking it |
|-|-|-|-|-|
| any, at random | 33% | 9 | 9 | 1 of 90 |
| any but the last hiccup's answer | 38% | 48 | 56 | not tried |
| the one heard least in the last eight calls | 44% | 130 | 155 | not tried |
| the one that has gone longest without being a hiccup's answer | 46% | 379 | 599 | 8 of 183 |
| the one that has least often been a hiccup's answer | 55% | 1,027 | 2,027 | 17 of 95 |

The 10,000 are `Program(0)` to `Program(9999)`, scored by `evidence.guesses`, whose share of the odds is 50 in 10,000. For one case with no dice, play the input above and break ties in the order D F J K. Then `Program(18)` passes with 15 of 24, and `Program(30)` with 17.

### Gaps for the owner to decide

- **A stall can turn a brush into a stumble.** With the page held up for 100 ms just after a wrong key, a right key 50 ms after it got the stumble and lost a streak of 19. I had to force the stall. A CPU slowed six times lost none of 128 brushes, at 30 and 60 ms.
- **The allowance for the overdue call is all or nothing.** Someone who learns nothing, but is 60 ms quicker for each call since this one was last heard, passed by their times on 32 of 4,000 evenings. The times' share is 20. Four other mixes of gain and noise passed on 8 to 13.
- **The three settled limits are as README.md says.** Of 1,000 who lose 30 ms at a slip, 48 are found. The fixed habit in evidence.tests passes on 197 of 2,000 nights. Quirks of up to 150 ms pass on 34 of 4,000.

### Tried, with nothing found

- The proved rules, on 368 evenings of the built page in Chromium with a quickened clock. The calls on the screen broke the revealed rules just at the quilt's slips, each round had eight slips and the four calls equally often, and the stamp on the guesses matched a separate count of the odds.
- Evenings of four and seven rounds in real time, on a desktop and on a phone each way up, then sorting the slips and "Dance again".
- Double clicks and double taps on "Leave" and on the questions, at five sizes of window. None answered twice.
- Whole rounds of brushes at 60 ms, all forgiven, and of near misses at 100 ms, none forgiven. A late right key on a stalled page makes one stumbling sound.
- Made-up players who learn nothing, but whose pace wanders, drops after a hiccup, or depends on changing hands or direction. None of 4,000 of each kind passed by their times.

## 2027-01-09, at f0b1de1

This looked where the review above didn't. The code hasn't changed, so that review's bug is still open.

### Bug: the times claim learning for someone who's only slower on a call that they've heard a lot lately

**Input.** Answer every call rightly in 350 ms, plus 60 ms for each time that it was among the last seven calls, plus 0 to 150 ms at random. That's the gambler's "he's had enough Stars", and it uses nothing about which call follows which. Guess at random, take the encore if it's offered, and answer "They seemed random" and "No idea".

**The right answer** is "Could be luck" for the times on at least 199 nights in 200, as the ending promises. This player is the same from the first call to the last, whichever ring Jeb picks. So it isn't a knack that happens to fit his rules, which is limit 3 in README.md. Limit 1 settles that "a false claim is worse than a miss".

**What it did.** On the built page, 26 of 100 evenings passed by their times, against 0 of 100 without the 60 ms. One said "Your feet already knew. You took the calls for random, and named 0 of his 8 rules. Yet you slowed down when he broke a rule", with 52 of 64 races and "about 1 night in 424".

| Calls remembered | Cost of each hearing | Noise | Pass, of 4,000 | Taking the encore |
|-|-|-|-|-|
| 7 | none | 150 ms | 0 | 0 |
| 7 | 20 ms | 150 ms | 11 | 11 |
| 7 | 40 ms | 150 ms | 142 | 208 |
| 7 | 60 ms | 150 ms | 654 | 1,061 |
| 7 | 60 ms | 300 ms | 74 | 90 |
| 5 | 60 ms | 150 ms | 69 | 93 |
| 6 | 60 ms | 150 ms | 128 | 178 |
| 8 | 60 ms | 150 ms | 13 | 13 |
| 10 | 60 ms | 150 ms | 8 | 9 |
| 12 | 60 ms | 150 ms | 32 | 39 |

The 4,000 are `Program(0)` to `Program(3999)`, scored by `evidence.times`, whose share of the odds is 20. Seven is the worst memory that I found, and I don't know how strong this leaning is in real people. For one case with no dice, take 350 ms plus 20 for each hearing among the last seven. Then `Program(7)` passes after four rounds with 68 of 88 races, and `Program(9)` with 56 of 70.

### Bug: on a small phone on its side, a tap meant for a pad takes the encore

**Input.** On a touch screen of 667 × 375, finish round 4 with neither score beating luck. Keep the beat, and tap once more in the middle of where the Do-si-do pad has been all evening.

**The right answer** is that nothing happens, as with a key, or with the same tap at 844 × 390. The encore is the player's choice, and can't be taken back.

**What it did.** The pads jumped up, "Dance the encore" appeared under the thumb, and the screen went to "Round 5 of 7". It did so for a tap 450, 640 or 900 ms after the last answer, but not 300. The offer never comes back, and leaving now gives an ending that's held to the bar of all 48 hiccups. At that size the button covers the middle of Star's place too. It also covers the middle of Do-si-do's at 640 × 360, 640 × 336, 667 × 331 and 680 × 400.

### Gaps for the owner to decide

- **Jeb's offer is too small to read on a phone on its side.** Only his bubble says that the encore is three rounds and four minutes. Its type is 6.8 px at 667 × 375, and 5.2 px at 568 × 320.
- **No pad lights up in high contrast.** With forced colors on, the four pads look the same during a call, though the welcome says "When a move lights up, press it". Jeb's bubble still gives the call.
- **The letter keys go by the letter, and not by the key.** With a Russian layout, the keys marked D F J K send в а о л, which the page ignores. The arrows and pads are the only way to play.

### Tried, with nothing found

- 83 evenings on one page, joined by "Dance again", with random brushes, stumbles, Escapes, losses of focus and early exits. Over 27,778 calls, a separate model agreed with the streak, each rest, the guesses, the quilt's count and every page of the list of slips.
- Double taps on "Hear him out" at seven sizes. None answered the first question, though at four an answer lay under the finger.
- Keys after clicks on the scenery and on mute, with Shift held, and through the pause and its dialog. Sound on a touch screen is held back for the first tap alone.
- The ending of seven rounds at 320 and 360 px, with the list of slips open. Nothing scrolls sideways.
- In a separate model of the scoring, players whose pace depends on the time since a hiccup, on a run on one hand, or on going back to a key. None passed by their times on more than 5 of 3,000 evenings.

All of it was in Chromium, on the site from `stet release`, with no real phone or person. The clock was quickened, except around the stray tap and for the sound.
