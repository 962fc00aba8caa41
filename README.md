# Your Feet Already Know

A five-minute square dance for four fingers. Jeb calls a move, you press its key, and eight little dancers do the figure. **Play it before you read on,** since the rest of this page gives the ending away.

    stet run --watch    # serves it at http://127.0.0.1:8080
    stet test           # checks the code and runs its tests
    stet release        # writes the site to site/dist

Press D, F, J and K, or ← ↓ ↑ →, or tap the pads. When Jeb hiccups, guess. Escape pauses, and so does leaving the window. From a pause you can leave early and skip to the ending. Nothing is saved or sent, so a reload starts a new evening.

It's written in Stet, whose pages are experimental. It needs Node 22.15 or later to serve, and has only been tried in Chromium.

## How it works

Jeb goes round a secret ring of eight calls, one of 20 such rings. Each call is on it twice, so it takes the last two calls to tell the next. Those are his eight rules. There are four rounds, of some 300 calls in all. In each round he *slips* once on each rule, and after the first round he also *hiccups* once on each.

The ending asks what you noticed, shows the ring, and looks for two signs that you learned it.

- **Guesses.** A call never comes twice running, so luck gets one hiccup in three. It takes 15 of the 24 to beat luck, even if you leave early.
- **Times.** Each slip after the first round is raced against the ordinary calls of its round that took the same key after the same key. The score is the number of races in which you were over 5 ms slower on the slip. Times run until the right key, and leave out paused calls and the two after a slip, a hiccup or a rest.

What you say that you noticed changes how learning is described, and never whether it's claimed.

## The rules, and how each is kept

**Every ordinary call follows the hidden rules, and every exception is recorded.**
- Proved: from the third call on, a call breaks the rules exactly when it's marked as a slip. The rules never disagree, and no call comes twice running.
- Proved: the record of your evening holds the calls that you've answered, in order and with their marks. Only the right key moves the dance on, your first key is the one that's recorded, and a hiccup's call is withheld until you've guessed.
- Only tested: that the screen shows those calls, that a slip looks like any other call, and that the ending's ring, quilt and list of slips match what was on the screen.

**No key is much more common than another.**
- Proved: each call is on the ring exactly twice.
- Only tested: each round has the four calls exactly equally often, slips included, and each rule gets its share of slips and hiccups.

**Learning is claimed only when the results clearly exceed guessing.**
- Proved: the verdict is one of learning exactly when the chance worked out for one of the two scores is at most 1 in 200. The score for guesses is the number of hiccups at which your first key was right. A habit of guessing by the last call alone matches at most four of the eight rules. The verdict that you didn't notice is never given if you said that you did, or named six rules.
- Only tested: working out those chances, choosing and scoring the races, and the ending's words, figures and charts. Of 2,000 simulated players who learn nothing, but who have uneven fingers and speed up with practice, at most 20 may be told that they learned. Of 100 who lose 60 ms at a slip, at least 85 must be found out.

It hasn't been tried on real people, so how many of them show learning in five minutes isn't known. The odds are those of luck, and a fixed habit that goes by the last two calls could happen to fit one ring. Three likely habits that look back past the last call are tested, and don't pass. The tests run the sound's code, but nobody has listened to it.

## The code

It's all in site/src.

| Part | Files |
|-|-|
| The rules, with no vars or views | calls, pattern, program, dance, luck, evidence, findings |
| The state, and the sound | evening, band |
| The dance floor | app, hall, pads, caller, barn, dancers, figures, marks |
| The ending | questions, ending, wording, secret, witnesses, charts, beliefs, record |

player.tests is a stand-in for a person, which learns the rules from the screen alone. The page's tests compare the ending with what it saw.

The page uses Stet's look, icons, dialog and extra/data_table. It leaves out widgets/shortcuts, since the four keys are timed controls that have their own pads, and have no use for a palette or a help sheet.
