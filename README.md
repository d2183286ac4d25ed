# Last Clam Open

A terminal game. You're a clam in a murky river, and you eat only while you're open. Foul water drifts down unseen, and your only warning is the way your upstream neighbors snap shut. Some are reliable, some are jumpy and some just copy the others. After each tide, a replay shows the water and who started each false alarm.

Eat enough in each of five tides, without being poisoned. Your score is all that you ate.

## Running it
It needs a UTF-8 terminal of at least 80 by 24, with 16 colors or more, and saves nothing.

    stet build
    tmp/main              # a random river
    tmp/main --seed 3     # the same river every time

| Key | During a tide | In the replay |
|-|-|-|
| Space | close or open | pause or play |
| ↓ ↑ | close, open | next, previous false alarm |
| ← → | | back, forward a second |
| p | pause or resume | pause or play |
| s | sit out the rest, once you've eaten enough | |
| Enter | begin or resume | go on |
| Tab | open the notebook | open the notebook |
| q | quit | quit |

On every screen, a capital letter does what its small letter does.

When a game ends, its score and seed stay on the screen until you press `n` to try a new river, or `q` to quit.

Once you've eaten what a tide needs, `s` sits out the rest of it, whether it's running or paused, and the results appear at once. It's just as if you had closed and waited, so the results, the replay, the notebook and the `!` marks cover the whole tide. Your shell still takes its four ticks to close, and foul water that arrives in those can harm or even poison you. Until you've eaten enough, in the notebook and on every other screen, `s` does nothing.

You can hold Space to stay shut. A terminal can't tell a held key from fast taps, so Space opens you only once two ticks (of 0.2 seconds each) have run since the last Space. That has three limits:
- A second tap within two ticks won't open you. ↑ always opens a shut shell.
- Holding needs more than five repeats a second.
- A keyboard that's slow to start repeating may reopen you once before you stay shut.

If the terminal gets too small, a running tide pauses, just as if you had pressed `p`, and only quitting works until there's room again. A Space that resumes a tide counts as the last Space, so you can hold it all the way through.

While the terminal won't take what the game draws, the river waits. Keys that you press meanwhile take effect, in order, before it moves again, and it then goes on by itself at the usual pace. That wait isn't a pause, so the last Space still counts. The game can't know of a delay in keys that haven't reached it, or in output that the terminal has taken but not yet shown, so the river runs on through those.

Foul water that reaches you is at least three lanes wide, apart from its ragged ends, and moves with the flecks. Grit is narrower, and panic is usually faster.

## The notebook
Tab opens the notebook on any screen but the title and the last, and closes it again. Nothing moves while it's open, and a tide or a replay that was running is left paused.

It shows all 24 clams, laid out like the bed, with `YOU` at the end of your lane. Under each name are three counts, such as `▒3 :1 ~0`. They say how often that clam snapped shut with foul, gritty and clean water in its own cell, in this river's finished tides. A reliable clam snaps only in foul water, a jumpy one in grit too, and a copycat in any water.

The picked clam is in brackets, and at first it's the one nearest you in your lane.

| Key | In the notebook |
|-|-|
| ← → | pick along a lane |
| ↑ ↓ | pick in the next lane |
| r | guess reliable, shown as `+` |
| j | guess jumpy, shown as `?` |
| c | guess copycat, shown as `=` |
| x | rub the guess out |

Your guesses show beside their clams while you feed, and the last screen says how many were right. They earn no food, and a new river starts with an empty notebook.

## What's proved
The proofs start from a key that the game has already read, or a tick of its clock, and say what happens in the game. Only "The murk" and "What the notebook knows" also cover what's drawn. They don't rule out a crash or a hang.

Two jobs that several proofs rely on are only tested. One is deciding when a tide or a game is over, and whether you were fed, starved or poisoned, or won. The other is that Enter takes you from a replay to the next tide.

- **The water.** A tide starts clean. At each tick, all water moves one column down its own lane, and new water enters only at the upstream edge.
- **Food and harm.** Each tick that your shell isn't shut adds one harm if your cell is foul, and otherwise one food. A tick spent shut adds neither. Beginning the next tide keeps your health as it was.
- **Closing.** The shell takes four ticks to close, and no key can hurry or stop it. Apart from `s`, a key during a tide changes nothing in the river but your shell, and nothing moves while it's paused.
- **Space.** In a running tide, Space always starts to close an open shell. It opens a shut one just when two ticks have run since the last Space, or there's been none since the tide began or resumed. A Space that resumes the tide counts as one.
- **Holding Space.** If Space repeats at least once between ticks, you're shut within five ticks and stay shut. That holds through pauses by `p` too, if one repeat resumes the tide and another comes before its next tick. The first press can still open a shell that was shut.
- **Sitting out.** `s` works just when you've eaten enough in a running or paused tide, with the notebook closed. It closes your shell at the usual pace, keeps it shut to the tide's end, and goes to the results. It never starves you, but you can be harmed or poisoned as you close. If you were already shut, you end the tide fed and with the same health.
- **The river without you.** Sitting out changes nothing in the water or in what your neighbors do, in this tide or a later one.
- **The neighbors.** A reliable clam shuts just for foul water in its cell, and a jumpy one for foul or gritty water there. A copycat shuts just for a neighbor that's been shut for three ticks, up to nine columns upstream in its own lane or one beside it. Each reopens three ticks after its last fright.
- **Blame.** A clam that shuts for its own water starts an alarm in its own name. A copycat passes on the alarm of the neighbor that it copied. If it noticed several at once, that's the one that comes first in the bed.
- **The record.** The replay is drawn from a record of every tick. Each tick in it follows from the one before by the rules above, and playing on changes no earlier one.
- **The false alarms.** Each one that's found for the replay names a clam that snapped at that tick, of its own accord, in water that wasn't foul. None is left out, and its copycats are just the other clams that it shut.
- **The murk.** Until a tide ends, unseen water changes no character or color on the screen, except by shutting a shell or by being swallowed. Nor can it pause the tide, add a `!` or change a count in the notebook.
- **The score.** It starts at 0 on each river, gains just what you eat, and carries over from tide to tide. That includes what you eat as you close to sit out.
- **The marks.** A river starts with no `!` marks, and none is removed until you ask for a new river. Beginning the next tide marks just the clams that started a false alarm in the last.
- **The counts.** A river starts with the notebook's counts at 0. When a tide ends, even one that you sat out, each of its snaps is counted once, by the water that was then in that clam's cell. Nothing else changes a count.
- **What the notebook knows.** Its page depends only on those counts, the `!` marks, your guesses, the picked clam, and which tide and lane you're in. So it can't peek at a temperament, or at an unfinished tide's water.
- **Using the notebook.** It changes nothing in the river, your shell, your health or your score. It opens on every screen but the title and the last, and nothing moves while it's open. It closes to the same screen at the same tick, paused if that was running.
- **Guesses.** A guess changes only when you guess or rub out with that clam picked, or when a new river clears them all. The pick starts at the last place in your lane, and each arrow moves it one step, without wrapping around.
- **The last screen.** It stays until you press `n` or quit. `n` never deals the seed that has just ended, and does nothing on any other screen.
- **The meters.** The length that's worked out for a meter is right to within one cell. It's never rounded up to full, or down to empty.
- **The widths.** When foul water reaches you, it's three or more lanes wide there, or is so one tick before or after. In any one column, grit covers at most two lanes, side by side.
- **Survival.** On every river, a player who could see the water five columns ahead would win unharmed. That the shells alone are warning enough is only tested. Staying shut loses any tide, and staying open loses the game.

## What's only tested
- Reading the keys, in small letters or capitals, quitting, the clock, and putting the page on the terminal.
- That a terminal that's too small pauses a running tide as `p` does.
- That the river waits for a terminal that lags, takes your keys first, and never catches up. Holding Space through a lag relies on that.
- The keys that begin or resume a tide, go on from its results, and move through the replay.
- That each screen draws what it should. That includes the flecks' speed, the meters, when "s sit out" is listed, the results, the `!` beside each marked clam, the notebook's entries, the guesses on the river, the score and the right and wrong guesses on the last screen, and the replay's water, timeline, tags and lists.
- That the colors can be told apart on a terminal that has only 16 or 256, and that no screen names a color.
- That the false alarms are in order, and that none of them, and none of their copycats, is listed twice.
- Laying out the bed, with its clams in the order of the alphabet, and that the notebook's places match it.
- That the shells are warning enough. On generated rivers, a player who knows the copycats, and remembers every shell at every tick, wins unharmed. On 20 sample rivers, following the crowd loses.

Indexes and ranges that the compiler can't prove are checked as the game runs, and so is the rule that the next tide begins only once you've been fed in this one.
