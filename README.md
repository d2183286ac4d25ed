# Last Clam Open

Last Clam Open is a terminal game about deciding whose panic to believe. You're a clam in a murky river, and you eat only while you're open. Foul water drifts down unseen, and your only warning is the way your upstream neighbors snap shut. A reliable clam shuts only for foul water, a jumpy one shuts for harmless grit too, and a copycat just follows the others.

To win, eat enough in each of five tides without being poisoned. Your score is all that you ate.

## A first tide
You need a UTF-8 terminal of at least 80 by 24, with 16 colors or more. The game saves nothing. A seed always gives the same river, and without one you get a random river.

    stet build
    tmp/main --seed 3

1. Press Enter at the title. You're the clam labeled `YOU`, on the right, and the current runs from the left.
2. Press Enter to begin, and then leave the keys alone. After about nine seconds, the screen says "FOUL WATER! It burns!" Closing a second earlier would have saved you.
3. The tide ends after 50 seconds, and its results begin like this:

       Food   232, and you needed 120
       Harm   18, which leaves 22 health

4. Press Enter for the replay, which shows the water, and at once press ↓. It stops at the first false alarm:

       10.4s  Opal started a false alarm, copied by L P I Q T

5. Press Tab for the notebook. Under Dot's name is `▒3 :1 ~0`, which means that Dot snapped shut three times in foul water, once in grit and never in clean water. Press `q` to quit.

## How to play
| Key | During a tide | In the replay | In the notebook |
|-|-|-|-|
| Space | close or open | pause or play | |
| ↓ ↑ | close, open | next, previous false alarm | pick in the next lane |
| ← → | | back, forward a second | pick along a lane |
| p | pause or resume | pause or play | |
| s | sit out the rest | | |
| Enter | begin or resume | go on | |
| Tab | open the notebook | open the notebook | close it |
| r j c | | | guess reliable `+`, jumpy `?` or copycat `=` |
| x | | | rub the guess out |
| q | quit | quit | quit |

Capital letters work too. The river moves in ticks of 0.2 seconds, and your shell takes four ticks to close, so you have to act early. Foul water moves with the flecks, and is at least three lanes wide when it reaches you, apart from its ragged ends. Grit is narrower, and panic is usually faster. A clam that has started a false alarm is marked `!` in later tides.

Once you've eaten enough, `s` skips to the tide's results, just as if you had closed and waited. Foul water can still harm or even poison you while you close.

The notebook opens on every screen but the title and the last, and pauses whatever was running. It counts each clam's snaps in this river's finished tides. Your guesses show beside their clams while you feed, and earn no food. The last screen gives your score, the seed and how many guesses were right. There, `n` deals a new river.

### Holding Space
You can hold Space to stay shut. A terminal can't tell a held key from fast taps, so Space opens you only once two ticks have run since the last Space. That has three limits:
- A second tap within two ticks won't open you. ↑ always opens a shut shell.
- Holding needs more than five repeats a second.
- A keyboard that's slow to start repeating may reopen you once before you stay shut.

### A small or slow terminal
If the terminal gets too small, a running tide pauses as if you had pressed `p`, and only quitting works until there's room again. A Space that resumes a tide counts as the last Space, so you can hold it all the way through.

While the terminal won't take what the game draws, the river waits. Keys that you press meanwhile take effect in order, and then it goes on by itself at the usual pace. That wait isn't a pause, so the last Space still counts. The game can't know of a delay in keys that haven't reached it, or in output that the terminal has taken but not yet shown, so the river runs on through those.

## What's proved
The proofs start from a key that the game has already read, or a tick of its clock. They cover what's drawn only where they say so, and they don't rule out a crash or a hang. Several rely on two jobs that are only tested: deciding when and how a tide or a game ends, and that Enter leads from a replay to the next tide.

**The river plays fair.** A tide starts clean, and water enters only upstream and moves down its own lane, one column a tick. Foul water is three or more lanes wide as it reaches you, give or take a tick, and grit is never more than two. Your neighbors react only to their own water or to the clams that they can see, as their temperaments say. A player who could see five columns ahead would win unharmed on every river. Staying shut loses any tide, and staying open loses the game.

**Your shell protects you.** Each tick that you aren't shut adds one harm in foul water, and otherwise one food. Nothing gets in once you're shut. No key can hurry or stop a closing shell. In a running tide, Space always starts to close an open one. If Space repeats at least once between ticks, you're shut within five ticks and stay shut, though the first press can open a shell that was shut. That holds through a pause by `p`, if one repeat resumes the tide and another comes before its next tick.

**You can take a break.** Nothing moves while a tide is paused or the notebook is open, and using the notebook changes nothing in the river, your shell, your health or your score. Sitting out never starves you, and can't harm you if you're already shut. It changes nothing in the water or in what your neighbors do, in this tide or a later one.

**The screen gives nothing away.** Until a tide ends, unseen water changes no character or color on the screen, except by shutting a shell or by being swallowed. The notebook's page can't depend on a temperament, or on an unfinished tide's water.

**You can trust the evidence.** The replay is drawn from a record in which each tick follows from the last by the rules. Every false alarm in it is found, with the clam that started it and just the copycats that it shut. Only those starters are marked. Each snap of a finished tide is counted once for the notebook, by the water in that clam's cell. The length that's worked out for a meter is right to within one cell, and is never rounded to full or empty.

**You keep what's yours.** Your score gains just what you eat, and it carries over from tide to tide, as your health does. The marks stay, and a guess changes only when you change it, until a new river clears them. The last screen stays until you press `n` or quit, and `n` never deals the seed that has just ended.

## What's only tested
Reading the keys, quitting, keeping time and putting the page on the terminal are only tested. So are the keys that begin or resume a tide, leave its results and move through the replay. So is waiting for a terminal that's too small or lags, which holding Space through a lag relies on.

Tests check that each screen draws what it should, that its colors can be told apart when there are only 16 or 256, and that it never names a color. They also check how the bed is laid out, that the notebook's places match it, and that the false alarms and their copycats are listed once each, with the alarms in order.

That the shells alone are warning enough isn't proved. On generated rivers, a player who knows the copycats, and remembers every shell at every tick, wins unharmed. On 20 sample rivers, following the crowd loses.

Indexes and ranges that the compiler can't prove are checked as the game runs. So is the rule that the next tide begins only once you've been fed in this one.
