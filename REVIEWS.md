# Reviews

## 2027-01-09, at 4a016b3

### Bug: a guesser who ignores the ring is told that they learned it

**Input.** Answer every call rightly, at an even pace. At each hiccup, leave out the call just heard, and of the other three guess the one that has gone longest without being a *hiccup's* answer. Break ties at random. That's the gambler's "it's due", and it uses nothing about which call follows which. Take the encore if it's offered, and answer "They seemed random" and "No idea".

**The right answer** is "Your feet aren't telling" on at least 99 nights in 100. SPEC.md claims learning "only when the results clearly exceed what guessing would explain", and the ending says that luck passes "on at most 1 night in 100". Its exception, like limit 2 in README.md, is for a way of guessing that happens to fit most of his rules. This one fits no rule, and is the same whichever ring he picks.

**What it did.** On about 1 night in 17 it says, for example, "Your feet already knew. You took the calls for random, and named 0 of his 8 rules. Yet you guessed 15 of his 24 hiccups", with "Luck alone gets 15 or more on about 1 night in 309". Someone who keeps count passes on 1 night in 5.

| Of the three possible calls, they guess | Right | Pass, of 10,000 | Taking the encore | On the built page, taking it |
|-|-|-|-|-|
| any, at random | 33% | 9 | 9 | 1 of 90 |
| any but the last hiccup's answer | 38% | 48 | 56 | not tried |
| the one heard least in the last eight calls | 44% | 130 | 155 | not tried |
| the one that has gone longest without being a hiccup's answer | 46% | 379 | 599 | 8 of 183 |
| the one that has least often been a hiccup's answer | 55% | 1,027 | 2,027 | 17 of 95 |

The 10,000 are `Program(0)` to `Program(9999)`, scored by `evidence.guesses`, whose share of the odds is 50 in 10,000. For one case with no dice, play the input above and break ties in the order D F J K. Then `Program(18)` passes with 15 of 24, and `Program(30)` with 17.

### Gaps for the owner to decide

- **A stall can turn a brush into a stumble.** With the page held up for 100 ms just after a wrong key, a right key 50 ms after it got the stumble and lost a streak of 19. I had to force the stall. A CPU slowed six times lost none of 128 brushes, at 30 and 60 ms.
- **The allowance for the overdue call is all or nothing.** Someone who learns nothing, but is 60 ms quicker for each call since this one was last heard, passed by their times on 32 of 4,000 evenings. The times' share is 20. Four other mixes of gain and noise passed on 8 to 13.
- **The three settled limits are as README.md says.** Of 1,000 who lose 30 ms at a slip, 48 are found. The fixed habit in evidence.tests passes on 197 of 2,000 nights. Quirks of up to 150 ms pass on 34 of 4,000.

### Tried, with nothing found

- The proved rules, on 368 evenings of the built page in Chromium with a quickened clock. The calls on the screen broke the revealed rules just at the quilt's slips, each round had eight slips and the four calls equally often, and the stamp on the guesses matched a separate count of the odds.
- Evenings of four and seven rounds in real time, on a desktop and on a phone each way up, then sorting the slips and "Dance again".
- Double clicks and double taps on "Leave" and on the questions, at five sizes of window. None answered twice.
- Whole rounds of brushes at 60 ms, all forgiven, and of near misses at 100 ms, none forgiven. A late right key on a stalled page makes one stumbling sound.
- Made-up players who learn nothing, but whose pace wanders, drops after a hiccup, or depends on changing hands or direction. None of 4,000 of each kind passed by their times.
