# Your Feet Already Know

This page is a five-minute square dance for four fingers, sometimes with a four-minute encore. Jeb calls a move, you press its key, and eight little dancers do the figure. **Play it before you read on,** since all that follows the next section gives the ending away.

## Dancing an evening

You need Stet, and Node 22.15 or later. Run this, and open http://127.0.0.1:8080.

    stet run --watch

1. Press F to try a move. Jeb says "Swing your partner!", and the dancers swing.
2. Click "Start the dance". Answer each lit pad as fast as you can. Circle, Swing, Star and Do-si-do are D, F, J and K, or ← ↓ ↑ →, or a tap on the pad. After five right answers, the page says "5 in a row".
3. At the rest, click "Start round 2". From now on Jeb sometimes hiccups in place of a call, and you guess.
4. After the last round, click "Hear him out", and answer his questions to reach the ending.

Escape pauses, and so does leaving the window. From a pause you can leave early and skip to the ending. Nothing is saved or sent, so a reload starts a new evening. The browser asks first, from your first answer until the ending.

## How it works

### The calls

Jeb goes round a secret *ring* of eight calls, which is one of 20. Each call is on it twice, and none comes twice running, so it takes the last two calls to tell the next. Those are his eight *rules*. On the ring D F K J F J D K, for example, K comes after D F, but J comes after J F.

An evening has four rounds, of some 315 calls in all, and the first is a warm-up. Every ordinary call follows the rules. There are two kinds of surprise, and two ordinary calls come before each.

- A *slip* is a call that breaks a rule, and it looks like any other call. Each round has one for each rule.
- A *hiccup* withholds a call until you've guessed. Each round after the warm-up has eight. Each one's rule is drawn afresh, so no answer is ever "due", and a round may repeat one rule and skip another. The one condition is that rounds 2 to 4 ask at least seven of the rules, so that someone who guesses every hiccup always beats luck. It turns away about 1 draw in 40.

Only the right key moves the dance on. The record keeps every call that was made, with its kind, your first key and your time from the call to the right key. A paused call has no time.

### Stumbles and brushes

A wrong key is a *stumble*, which makes a sound, dims its pad and ends your streak. But one wrong key that's followed by the right one within 80 ms is a *brush*, and it's forgiven. On the screen and in the record, it's as if only the right key had been pressed. Times are counted in whole milliseconds, and exactly 80 ms is a brush. This holds in every round, for any mix of letters, arrows and pads, and the player isn't told of it.

- A first wrong key becomes a stumble when the 80 ms have passed, or at once on a pause or a second wrong key, even the same one. That stumble is heard once.
- Any further wrong key at that call is a stumble at once.
- A key between calls is ignored, even a wrong one just after the right one.
- A guess is never a brush, however soon the right key follows. Otherwise two keys at once would be right two times in three. A wrong guess is no stumble, but uses up that call's one wrong key.

### The two scores

The ending asks what you noticed, shows the ring and the record, and scores two signs that you learned the rules. It pictures luck as a set of dice, and counts exactly how many of their rolls would reach your score. A score *beats luck* only if it's a long shot both for blind dice and for dice that are biased as people are.

**Your guesses** score a point for each hiccup at which your first key was right. The blind dice get one hiccup in three. They're rolled for every hiccup even if you leave early, whereas all the other dice go by what was danced. But a rule is asked three times on average, and one lucky habit can score each time. So the biased dice keep your own guesses, and draw each rule's answer at random. That raises the bar to 21 of 24 or so for someone who always answers a rule the same way.

**Your times** are scored in *races*. Each slip after the warm-up is raced against the ordinary calls of its round that took the same key after the same key, and you get a point for each race in which you were over 5 ms slower on the slip. Paused calls don't race, and nor do the two after a slip, a hiccup or a rest. Slips tend to come early, so races are left out until the slip comes first in exactly half of each round's.

The blind dice make a slip as likely to finish in one position among its rivals as in another. But people expect the *overdue* call, which has gone longest unheard, and four of the rules give it against two of the slips. So the biased dice give a race to the overdue call whenever just one of its two is.

### The encore

If you finish round 4 and neither score beats luck, Jeb offers three more rounds. He offers them once, before any question, and hints at no pattern, score or test. They are like round 4, and go on round the same ring from where he stopped.

A second try mustn't make luck's job easier, so the two tries share each score's 1 night in 200. With two scores, the dice pass for learning on at most 1 night in 100.

| Try | Rounds judged | A long shot is | The blind dice's bar for guesses |
|-|-|-|-|
| Without an encore | 2 to 4 | 1 night in 250 | 15 of 24 |
| Once the encore is taken | 2 to 7 together | 1 night in 1,000 | 27 of 48 |

The encore counts as taken from the click, so its bar holds even if you leave before its first call. After an encore, the ending takes in every round that you danced, and each score's card also says what it stood at after four. "Dance again" starts an ordinary evening of four rounds.

### The verdict

You're told that you learned exactly when a score beats luck, and what you say that you noticed changes only the wording. If you learned and name six rules or more, you caught him. With fewer, the words go by whether you noticed nothing, had a hunch or were sure. If you name six or more without beating luck, the ending says how many, and that your scores could still be luck.

A card's "1 night in N" is all of the rolls divided by those that reach your score, rounded down, for whichever dice are likelier to reach it. The time that a slip costs is a middling one among the races' gaps.

### The screen

The pads stay where they are all evening, and no other button is ever put in their places, so a late tap chooses nothing. All that Jeb says is at least 12 px, whole, and clear of the pads and buttons. Both hold on screens of 320 × 568 and larger, either way up. In high contrast, the lit pad swaps the screen's two colors, and a missed one has a thick dashed edge.

### The code

The page is in site/src. The scripts in test/ are JavaScript, since a page test can't read the size of type, force colors or take the focus from the window.

| Part | Files |
|-|-|
| The calls | calls, pattern, attempts, program, writing |
| The dancing | turn, dance, encore |
| The judging | luck, score, guesses, races, times, pace, findings |
| Their lemmas | proofs/ |
| State and sound | evening, band |
| The dance floor | app, hall, pads, caller, barn, dancers, figures, marks |
| The ending | questions, ending, wording, secret, witnesses, charts, beliefs, record |

The page uses Stet's look, icons, dialog and extra/data_table. It leaves out widgets/shortcuts, since four timed keys with their own pads need no palette or help sheet.

## Limits

**The times miss many who lose only a little time at a slip.** They allow for any gain on an overdue call, since a false claim is worse than a miss. Of 1,000 made-up players who lose 30 ms, 47 are found without an encore, and 66 with it. Without the allowance, up to 5% of those who only expect the overdue call would pass.

People aren't dice, and three ways of playing are known to pass too often with nothing learned. The ending states them as exceptions to its 1 night in 100.

1. **A fixed habit of guessing can fit Jeb's ring,** since there are only 20. It can pass if it fits six or more of his rules, depending on which ones he asks. About 5% of such habits fit seven rules of some ring, and pass on about 1 night in 30, or at worst 1 in 17.
2. **A knack for runs of three keys can suit his rules,** since races match only the last two. With random quirks of up to 150 ms, about 0.8% pass without an encore, and 1.1% with it.
3. **Expecting the calls that Jeb has used least lately can't be told from learning** in one evening, since a ring of eight mostly gives just those calls. Each card that's stamped "Beats luck" says so. Of 1,000 made-up players who lean that way, this many pass without an encore, and with it:

   | Calls remembered | Guessing the one heard least | Taking 60 ms longer for each hearing, with up to 150 ms of noise |
   |-|-|-|
   | 5 | 96, and 112 | 22, and 28 |
   | 6 | 76, and 95 | 23, and 32 |
   | 7 | 968, and all 1,000 | 205, and 358 |
   | 8 | 5, and 5 | 4, and 4 |

   Being quicker the longer a call has gone unheard also passes a little too often, since the allowance for the overdue call is all or nothing. Of 4,000 who gain 60 ms for each call since it was last heard, with the same noise, 31 pass without an encore and 50 with it. The times' share is 20.

The page hasn't been tried on real people, so nobody knows how many show learning in one evening, or how strongly they lean in these ways. Stet's pages are experimental, and this one has only been tried in Chromium, and on no real phone.

The letters go by what a key types, so a keyboard layout without D, F, J and K needs the arrows or the pads. A key is timed when the page gets to it, so a page that stalls between two keys can take a brush for a stumble. On a touch screen, the browser holds back the sound of the first tap.

## What is proved, and what is only tested

    stet prove          # proves the claims
    stet test           # checks the code and runs its tests
    stet test --scripts # also tries the built site on many screens, in Chromium
    stet release        # writes the site to site/dist

### Proved

The proofs cover all seven rounds. They stop at the screen, and say nothing about a call that panics or never ends. **They are about the dice, and not about people.**

- **The calls.** From the third on, a call breaks the rules exactly when it's marked as a slip, and the rules never disagree. The ring's shape, each round's surprises and the one condition hold, no call repeats, and the hiccups ask just what was drawn, in order.
- **No key is much more common than another.** Each round has the four calls equally often, slips included, and no call's count is ever more than six ahead of another's.
- **The record** keeps its rules, down to the call that you left on, and a hiccup stays hidden until you've guessed. A pause takes away only the call's time and any chance of a brush.
- **A brush is forgiven, and nothing else is.** It leaves no trace, even in the streak's count. Which events are stumbles is proved too.
- **The encore's rule** offers it just when it should. It can't be taken at another time, or danced without being taken.
- **The scores** have the points and dice described above, the table's bars are right, and its odds add up. No race is run twice, and no more are left out than it takes to even them.
- **Some habits can't flatter you.** Guessing by the last call alone matches at most four rules. Your times never beat luck if they only fall through each round, or only rise, or if you lose only races that favor the ordinary call as overdue.
- **The verdict** follows its rules, and each set of dice gives its odds rightly. At most half of the races' gaps are above a slip's cost, and at most half below.

The compiler also checks that the page never uses the browser's storage.

### Only tested

The page's tests are danced by a stand-in, player.tests, which learns the rules from the screen alone.

- **The rest of the rules.** An evening always gets written, and any way of dancing it gets an ending. The hiccups' draws are even and unrelated, and two ordinary calls come before each surprise. Tests also cover which call of a race is favored as overdue, which races are left out (by a function that's given no times), working out each race's gap, and choosing the likelier odds.
- **The dance floor.** The page shows the calls, measures their times, and tells the record of each call, pause and exit. It runs the brush's timer, plays out each stumble, follows the encore's rule, and gives nothing away before the dancing is over, even at a slip.
- **The ending.** Its words, figures, charts, ring, quilt and list of slips match what the stand-in saw and did, and so do the scores after four rounds.
- **The layout.** Scripts drive Chromium as a touch screen, on 32 screens and through seven rounds. The pads never move, no other button comes within 8 px of them, nothing scrolls, and each of Jeb's lines is measured.
- **High contrast.** In pictures of both schemes, just the lit pad stands out, and alike for a slip. A stumble changes just its own pad, and none stands out at a hiccup.

Two things were only checked by hand: the ending's drawings in high contrast, and that a stalled page still sounds a stumble when the right key is late. Tests run the sound's code and count its stumbles, but nobody has listened to it.

How often a person beats the dice is only tested too. In rates.tests, these made-up players dance whole evenings, and only the last four have learned.

| Players | Pass without an encore | Taking it when offered | The test allows |
|-|-|-|-|
| Uneven fingers, practice and blind guesses | 1 of 2,000 | 1 | at most 20 |
| Seven noisy ways of speeding up or tiring within each round, by their times | 0 to 3 of 1,000 each | 0 to 3 | at most 5 |
| Slow for a while after each hiccup, by their times | 0 of 1,000 | 0 | at most 5 |
| Nine ways of being quicker or slower on the overdue call, by their times | 0 to 3 of 1,000 each | 0 to 3 | at most 5 |
| Quirks of up to 100 ms on each run of three keys, by their times | 5 of 2,000 | 5 | at most 10 |
| Guessing the call that has gone longest without being a hiccup's answer | 14 of 10,000 | 16 | at most 50 |
| Guessing the one that has least often been an answer | 5 of 10,000 | 5 | at most 50 |
| Guessing any but the last hiccup's answer | 9 of 10,000 | 9 | at most 50 |
| Every fixed habit of guessing by the last two calls, by their guesses | 17 of 6,561, on an average evening | 17, wherever they leave it | at most 32, on two evenings |
| Such a habit, kept to a quarter, half or three quarters of the time, by their guesses | 4 to 11 of 4,000 | 4 to 11 | at most 20 |
| Losing 60 ms at a slip | 561 of 1,000 | 812 | over 500, and at least 800 |
| Losing 80 ms at a slip | 933 of 1,000 | 999 | at least 850, and 980 |
| Knowing half the answers, by their guesses | 411 of 1,000 | 666 | at least 400, and 600 |
| Knowing three answers in four, by their guesses | 925 of 1,000 | 991 | at least 850, and 970 |

If they can leave the encore after whichever guess suits them, 4 to 13 of 4,000 blind or part-habit guessers pass. If after any slip, so do 2 of 1,000 who only expect the overdue call.

Any weighing of earlier hiccups' answers is right about one time in three. Guessing the overdue call doesn't pass, and nor does going back to the call before last, or carrying on across the keys.
