# Your Feet Already Know

A five-minute square dance for four fingers, sometimes with a four-minute encore. Jeb calls a move, you press its key, and eight little dancers do the figure. **Play it before you read on,** since the rest of this page gives the ending away.

    stet run --watch    # serves it at http://127.0.0.1:8080
    stet test           # checks the code and runs its tests
    stet test --scripts # also tries the built site on many screens, in Chromium
    stet release        # writes the site to site/dist

Press D, F, J and K, or ← ↓ ↑ →, or tap the pads. The letters go by what a key types, so a keyboard layout without D, F, J and K needs the arrows or the pads. When Jeb hiccups, guess. Escape pauses, and so does leaving the window. From a pause you can leave early and skip to the ending. Nothing is saved or sent, so a reload starts a new evening. The browser asks first, from your first answer until the ending.

The pads stay where they are all evening, and no other button is ever put in their places, so a late tap chooses nothing. All that Jeb says is at least 12 px, whole, and clear of the pads and buttons. Both hold on screens of 320 × 568 and larger, either way up. In high contrast, the lit pad swaps the screen's two colors, and a missed one has a thick dashed edge.

It's written in Stet, whose pages are experimental. It needs Node 22.15 or later to serve, and has only been tried in Chromium.

## Limits

The owner has settled these four.

1. **The times allow for any gain on an overdue call,** since a false claim is worse than a miss. So they miss many who lose only a little time at a slip. Without the allowance, up to 5% of those who only expect the overdue call would pass.
2. **There are 20 rings.** Someone who comes with a fixed habit of guessing can pass if it fits six or more of Jeb's eight rules, depending on which ones he asks. About 5% of such habits fit seven rules of some ring, and pass on about 1 night in 30, or at worst 1 in 17.
3. **There's no allowance for a knack for runs of three keys.** Races match only the last two, so fingers that happen to suit Jeb's rules can pass for learning. With random quirks of up to 150 ms, about 0.8% pass without an encore, and 1.1% with it.
4. **There's no allowance for expecting the calls that Jeb has used least lately.** A ring of eight mostly gives just those calls, so one evening can't tell this leaning from learning. Each card that's stamped "Beats luck" says so. Of 1,000 made-up players who lean that way and learn nothing, this many pass without an encore, and with it:

   | Calls remembered | Guessing the one heard least | Taking 60 ms longer for each hearing, with up to 150 ms of noise |
   |-|-|-|
   | 5 | 96, and 112 | 22, and 28 |
   | 6 | 76, and 95 | 23, and 32 |
   | 7 | 968, and all 1,000 | 205, and 358 |
   | 8 | 5, and 5 | 4, and 4 |

The ending states the last three as exceptions to its 1 night in 100.

## How it works

Jeb goes round a secret ring of eight calls, one of 20 such rings. Each call is on it twice, so it takes the last two calls to tell the next. Those are his eight rules. There are four rounds, of some 315 calls in all, and an encore adds three more. In each round he *slips* once on each rule, and after the first round he also *hiccups* eight times.

Each hiccup's rule is drawn afresh, so no call is ever "due" to be the answer, and a round may ask one rule several times and another not at all. The one condition is that rounds 2 to 4 ask at least seven of the rules, so that someone who guesses every hiccup always beats luck. It turns away about 1 draw in 40.

The ending asks what you noticed, shows the ring, and looks for two signs that you learned it.

- **Guesses.** A call never comes twice running, so luck gets one hiccup in three. Without an encore, it takes 15 of the 24 to beat that, even if you leave early. But a rule is asked three times on average, and one lucky habit can score each time. Your score also has to beat what your own guesses would get if each rule's answer were drawn at random. That raises the bar to 21 or so for someone who always answers a rule the same way.
- **Times.** Slips after the first round are raced against the ordinary calls of their round that took the same key after the same key. Slips tend to come early, so races are left out until the slip comes first in exactly half of each round's. The score is the number of races in which you were over 5 ms slower on the slip. Times run until the right key, and leave out paused calls and the two after a slip, a hiccup or a rest. People expect the *overdue* call, which has gone longest unheard, and four of the rules give it against two of the slips. So your score also has to beat a luck that gives a race to the overdue call whenever just one of its two is.

What you say that you noticed changes how learning is described, and never whether it's claimed. If you name six rules or more and beat luck on neither score, the ending says how many you named, and that your guesses and times could still be luck.

### The encore

If you finish round 4 and neither score beats luck, Jeb offers three more rounds. He offers them once, before any question, and hints at no pattern, score or test. Rounds 5 to 7 are like round 4, and go on round the same ring from where he stopped.

A second try mustn't make luck's job easier, so each score's 1 night in 200 is shared between the two.

| Try | Rounds judged | A score beats luck at | The usual bar for guesses |
|-|-|-|-|
| Without an encore | 2 to 4 | 1 night in 250 | 15 of 24 |
| Once the encore is taken | 2 to 7 together | 1 night in 1,000 | 27 of 48 |

The encore counts as taken from the click, so its bar holds even if you leave before its first call. Both tries make all the allowances above. After an encore, the ending takes in every round that you danced, and each score's card also says what it stood at after four. "Dance again" starts an ordinary evening of four rounds.

### Brushes

A *brush* is one wrong key that's followed by the right one within 80 ms, and it's forgiven. Exactly 80 ms is a brush, and times are counted in whole milliseconds. It's the same for letters, arrows and pads, in any mix, and in every round. The player is told of none of this.

- A brush makes no stumbling sound, dims no pad and never takes the streak off the screen. At the rests and in the ending, it's as if only the right key had been pressed. The time still runs from the call to the right key.
- If the 80 ms pass with no right key, it's a stumble, and that's when it's heard and shown.
- A second wrong key makes it a stumble at once, even if it's the same key again. So does a pause. The stumble is heard once, and the first wrong key is the one that's recorded. Any further wrong key at that call is heard and shown at once.
- A wrong key just after the right one is ignored, like any key between calls.
- **A guess is never a brush.** At a hiccup the first key is the guess, however soon the right one follows. Otherwise two keys at once would be right two times in three, and blind guessing would pass for learning. A wrong guess is that call's one wrong key, so another after it is a stumble at once.

## The rules, and how each is kept

The proofs are about the calls, the record and the verdict. They stop at the screen, and say nothing about a call that panics or never ends. They cover all seven rounds. That an evening gets written, and that any way of dancing it gets an ending, are only tested.

**Every ordinary call follows the hidden rules, and every exception is recorded.**
- Proved: from the third call on, a call breaks the rules exactly when it's marked as a slip. The rules never disagree, and no call comes twice running.
- Proved: the record of your evening holds the calls that you've answered, in order and with their marks, and the one that you left on if it had been made. Only the right key moves the dance on, your first key is the one that's recorded unless it was a brush, and a hiccup's call is withheld until you've guessed.
- Proved: a call's recorded time is the one that came with its right key. A paused call has none. The pause also ends any chance of a brush, and changes nothing else.
- Only tested: that the page measures those times rightly and tells the record of each call, pause and exit, that two ordinary calls come before each slip or hiccup, that the screen shows those calls, that a slip looks like any other call, and that the ending's ring, quilt and list of slips match what was on the screen.

**A brush is forgiven, and nothing else is.**
- Proved: a brush leaves the dance and its record just as the right key alone would have, and the streak's count doesn't drop in between.
- Proved: otherwise the first wrong key is recorded. That covers a right key that's over 80 ms later, a second wrong key, a pause and every guess at a hiccup.
- Only tested: the page's timer, and when a stumble is heard, dims a pad and ends the streak. A key is timed when the page gets to it, so a page that stalls between the two keys can take a brush for a stumble.
- Only checked by hand: that a stalled page still plays the stumble when the right key comes too late.

**No key is much more common than another.**
- Proved: each call is on the ring exactly twice, and each round has the four calls exactly equally often, slips included. Whenever you leave, no call's count is more than six ahead of another's.
- Proved: each rule has one slip in each round, and each round but the first has eight hiccups.

**Remembering earlier hiccups' answers doesn't pass for learning.**
- Proved: the evening's hiccups ask just the rules that were drawn for them, in the order that they were drawn. The first 24 that are drawn take in at least seven rules.
- Only tested: that the draws are even and unrelated, and that any weighing of earlier answers is right about one time in three.

**The encore is offered once, to those who fell short.**
- Proved: the rule offers it just when round 4 is finished, you haven't left or taken it, and the four-round ending would claim no learning. Accepting does nothing at any other time, and no call of rounds 5 to 7 is recorded unless the dance was extended.
- Only tested: that the page follows that rule, that nothing on the screen gives the secret away before the dancing is over, and that the cards give what the scores stood at after four rounds.

**Learning is claimed only when the results clearly exceed guessing.**

The page pictures luck as a set of dice, and counts exactly how many of their rolls would reach your score. The score is a *long shot* if at most 1 roll in 250 does, or 1 in 1,000 once the encore is taken. **The proofs are about those dice, and not about people.** Some ways of guessing beat the dice with nothing learned, as told below the table.

- Proved: you're told that you learned exactly when your guesses or your times count, as the next two points say. Over two tries and two scores, the dice's odds add up to 1 in 100.
- Proved: the score for guesses is the number of hiccups at which your first key was right. It counts just when it's a long shot in two ways. One is for 24 guesses at one in three, which takes 15 (with the encore, 27 of 48). The other is for your own guesses, had each rule's answer been drawn at random.
- Proved: the score for times is counted from the recorded times, in the races described above. No race is run twice, and no more are left out than it takes to even them. It counts just when it's a long shot in two ways. One is for dice that make a slip as likely to finish in one position among its rivals as in another. The other is for dice that favor the overdue call.
- Proved: a habit of guessing by the last call alone matches at most four of the eight rules.
- Proved: your times never count if they only fall through each round, or only rise. Nor do they if you lose only races that favor the ordinary call as the overdue one.
- Proved: if you learned, you're told that you caught him just when you named six rules or more. With fewer, the verdict goes by what you said: that you noticed nothing, had a hunch or were sure.
- Proved: the time that a slip costs is a middling one among the races' gaps. At most half of them are larger, and at most half smaller. Working out each gap, and handing the figure to the ending, are only tested.
- Proved: each set of dice gives its "1 night in N" as all of its rolls divided by those that reach your score, rounded down. So odds that are a whole number give that number. Telling the likelier of a score's two is only tested.
- Only tested: which call of a race is favored as overdue, and which races are left out, by a function that's given no times. So are the ending's words, typical ordinary times and charts.
- Only tested: how often a person who learns nothing beats the dice, whenever they choose to leave. These made-up players go through whole evenings:

| Players | Told that they learned, without an encore | Taking it whenever it's offered | The test allows |
|-|-|-|-|
| Uneven fingers, practice and blind guesses | 1 of 2,000 | 1 | at most 20 |
| Seven noisy ways of speeding up or tiring within each round, by their times | 0 to 3 of 1,000 each | 0 to 3 | at most 5 |
| Slow for a while after each hiccup, by their times | 0 of 1,000 | 0 | at most 5 |
| Nine ways of being quicker or slower on the overdue call, by their times | 0 to 3 of 1,000 each | 0 to 3 | at most 5 |
| Quirks of up to 100 ms on each run of three keys, by their times | 5 of 2,000 | 5 | at most 10 |
| Guessing the call that has gone longest without being a hiccup's answer | 14 of 10,000 | 16 | at most 50 |
| Guessing the one that has least often been an answer | 5 of 10,000 | 5 | at most 50 |
| Guessing any but the last hiccup's answer | 9 of 10,000 | 9 | at most 50 |
| Every fixed habit of guessing by the last two calls, by their guesses | 17 of 6,561, on an average evening | 17, wherever they leave it | at most 32, on two evenings |
| Such a habit, kept to a quarter, half or three quarters of the time, by their guesses | 4 to 11 of 4,000 | 4 to 11 | at most 20 |
| Losing 60 ms at a slip | 561 of 1,000 | 812 | over 500, and at least 800 |
| Losing 80 ms at a slip | 933 of 1,000 | 999 | at least 850, and 980 |
| Knowing half the answers, by their guesses | 411 of 1,000 | 666 | at least 400, and 600 |
| Knowing three answers in four, by their guesses | 925 of 1,000 | 991 | at least 850, and 970 |

Leaving the encore partway never lowers the 27, but the other bars are worked out from what was danced. So two more tests have players leave at the moment that suits them best. With both tries, 4 to 13 of 4,000 blind or part-habit guessers pass if they can leave after any guess. Of 1,000 who only expect the overdue call, 2 pass if they can leave after any slip.

The 1 night in 100 doesn't hold for every way of playing, and the limits above give the three exceptions that are known. Three other habits are tested, and don't pass: guessing the overdue call, going back to the call before last, and carrying on across the keys.

**A tap that's meant for a pad never makes a choice, and the hall can be read.**
- Only tested, by scripts in test/ that drive Chromium as a touch screen: on 32 screens, through seven rounds, the pads never move, no other button comes within 8 px of them, and nothing scrolls. The same tour measures each of Jeb's lines. No real phone has been tried.
- Only tested, from pictures with forced colors on, in both schemes: just the lit pad stands out, and alike for a slip. A stumble changes just its own pad, and none stands out at a hiccup. The ending's drawings in that mode were only checked by eye.

It hasn't been tried on real people, so how many of them show learning in one evening isn't known. The tests run the sound's code and count its stumbles, but nobody has listened to it. The compiler checks that the page never uses the browser's storage.

## The code

It's all in site/src, apart from the scripts in test/. Those are JavaScript, since a page test can't read the size of type or turn on forced colors.

| Part | Files |
|-|-|
| The rules, with no vars or views | calls, pattern, attempts, program, dance, luck, races, evidence, findings, encore |
| The lemmas behind their proofs | proofs/ |
| The state, and the sound | evening, band |
| The dance floor | app, hall, pads, caller, barn, dancers, figures, marks |
| The ending | questions, ending, wording, secret, witnesses, charts, beliefs, record |

player.tests is a stand-in for a person, which learns the rules from the screen alone. The page's tests compare the ending with what it saw.

The page uses Stet's look, icons, dialog and extra/data_table. It leaves out widgets/shortcuts, since the four keys are timed controls that have their own pads, and have no use for a palette or a help sheet.
