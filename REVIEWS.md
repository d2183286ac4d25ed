# Reviews

## 2027-01-08, of dda75b2
I found one bug, which is minor and very rare.

### Bug: `n` can deal the river that was just played
- **Input:** Start with `--seed 859838`. In the first tide, stay open and press `s` once it's listed. In the second, close at once and starve. Go on to the last screen, and press `n`.
- **Right answer:** A different river. The key is listed as "try a new river", README.md says the same, and the last screen has just given away every clam's temperament.
- **What it did:** It dealt river 859838 again, and didn't say so. The opening screen was identical, and the first tide had the same results and false alarms.
- **How often:** A search of the million seeds that the game picks from found four. The others are 206008, if the game ends in the third tide, and 448259 and 458572, if it ends in the fifth. I played only 859838.

### For the owner to decide
README.md or NOTES.md allows each of these, so none is a bug, but each can hurt a player. All are on `--seed 3`.
1. **`s` can lose the game.** Never close, and press `s` after tick 169 of the second tide, with 151 food and 4 health. The results say that you've been poisoned, since the shell takes four ticks to close. ↓ would do no better, but the ticket offers `s` as the safe choice when health is low.
2. **A held Space can reopen you if the keyboard is slow to start repeating.** In the first tide, press Space after tick 42 and hold it. If the first repeat comes after tick 46, you take 4 harm, and if it comes at once you take none. On a real terminal, a delay of 660 ms reopened the shell, and delays of 250 and 500 ms didn't.
3. **Leaning on Space opens a shell that's already shut.** In the first tide, press ↓ after tick 40, and hold Space from tick 46. You take 4 harm before you're shut again. The same happens if you pause at tick 46 and hold Space to resume.

### What I tried, and found nothing wrong in
- Twenty whole games through a `Session`, dodging the foul water with random keys mixed in, and with random keys in the notebook and the replays. They had 100 tides, of which 44 were sat out. Nothing panicked. Food and missed food always added up to the good water, and health and the score carried over.
- Seeds 0 to 399,999, with the tests' two players. The one who reads the shells won every game unharmed, and the one who follows the crowd won none.
- The built program in tmux: a tide that was sat out, with its results, notebook, replay and the next tide's marks and guesses.
- During a tide: Ctrl-Z and `fg`, Ctrl-S, stray Esc and Alt keys, invalid UTF-8, and sizes from 1 by 1 to 500 by 200. Also `NO_COLOR`, three other kinds of terminal, bad values of `--seed`, and no terminal. Capital letters do nothing, so neither `p` nor `q` works with Caps Lock on.

## 2027-01-08, of 814dc85
I found two bugs, which may be one fault. Both need a terminal that falls behind with the game's output, as a remote one can. A tide draws about 30 KB a second. To see them, I ran the built program with `--seed 3` on an 80 by 24 pseudo-terminal, and stopped reading its output while I went on sending keys. I didn't try a real network. The code hasn't changed since the last review, so its bug stands too.

### Bug: a held Space opens the shell when the terminal lags
- **Input:** In the first tide, hold Space from tick 30, at 30 repeats a second. After 2.8 seconds, when you've long been shut, stop reading the output for one second, and keep holding.
- **Right answer:** You stay shut, with 40 health. That's rule 8 in NOTES.md, and none of README.md's three limits applies, since the repeats were never more than 50 ms apart.
- **What it did:** The shell opened and took 4 harm, in five runs of five. There was no harm without the lag, or with the lag and a held ↓.
- **How much lag:** A stop of 0.8 seconds was enough to open it, and 0.5 wasn't. On a terminal that steadily read about 25 KB a second, it opened again and again. Holding Space for the whole first tide then gave 92 food and 9 harm, in place of 4 and 0.

### Bug: while the terminal lags, keys wait but the river doesn't
- **Input:** In the first tide, stay open, and stop reading the output for three seconds from tick 36. Press Space 0.9 seconds into that, which is after tick 40.
- **Right answer:** You're shut four ticks later, with 44 food and 40 health, as you are without the lag. By rules 3 and 9, closing always takes the same time, and no Space is ignored while you're open. It would be as good if the river waited along with the key.
- **What it did:** The river ran on for nine more ticks before the shell began to close, which left 46 food and 33 health. ↓ did the same. `p` paused nine ticks late, and cost 3 health. Each happened in three runs of three.

### For the owner to decide
README.md or NOTES.md allows each of these, so none is a bug, but each can hurt a player.
1. **The replay can call the only warning of real foul water a false alarm.** On `--seed 66`, Hal is the only clam in your first lane who isn't a copycat. Hal shuts for grit at 15.0s, and is still shut when foul water arrives. At 18.0s the replay shows `HAL!` in the middle of that patch, which reaches you at 23.0s. A player could learn from this to ignore a true warning. In 77 of 7,500 tides, a patch's front reached the player after passing only copycats and clams with such a tag in their lane.
2. **A terminal that was too small resumes the tide with no warning, and `p` can't prevent that.** On `--seed 3`, shrink it to 23 rows after tick 45, press `p` and ↓, and restore it. Both keys are dropped, and you're open as the foul water arrives, two ticks later. Left alone, that costs 7 health.
3. **↑ is dropped while the shell is closing.** Press ↓, and then ↑ 0.6 seconds later. You stay shut and go hungry until you press it again. The rule is there so that a double tap can't reopen you, but ↑ can't be a double tap.
4. **A keyboard that repeats slowly gives a held Space little protection.** On `--seed 3`, at four repeats a second, the first 15 seconds cost 7 health, which is as much as never closing.

### What I tried, and found nothing wrong in
- The clock. A tide took 50.0 seconds with no keys, with 100 Spaces a second, and at 250 by 70. It used under 6 MB, and no processor time at the results. A pause of five seconds added no ticks, and a held Space stayed shut through 20 stops of the process itself.
- The records of all five tides on seeds 0 to 1,499, read by a script of my own. The false alarms were just the snaps of clams that aren't copycats in water that wasn't foul. Every tide had one, and no copycat shut twice for the same one.
- Space after a paste, a focus report, Shift-Tab, Ctrl-L, Ctrl-D and the starts of escape sequences. It was lost only 20 ms after Esc, `Esc [` or `Esc O`, or inside a sequence that was cut off partway. The application forms of ↓ and Enter work.
- The largest seed on the last screen, pressing `n` and Tab twice, closing the terminal during a tide, and piping into the game, out of it and into itself.
