# Reviews

## 2027-01-08, of dda75b2
I found one bug, which is minor and very rare.

### Bug: `n` can deal the river that was just played
- **Input:** Start with `--seed 859838`. In the first tide, stay open and press `s` once it's listed. In the second, close at once and starve. Go on to the last screen, and press `n`.
- **Right answer:** A different river. The key is listed as "try a new river", README.md says the same, and the last screen has just given away every clam's temperament.
- **What it did:** It dealt river 859838 again, and didn't say so. The opening screen was identical, and the first tide had the same results and false alarms.
- **How often:** A search of the million seeds that the game picks from found four. The others are 206008, if the game ends in the third tide, and 448259 and 458572, if it ends in the fifth. I played only 859838.

### For the owner to decide
README.md or NOTES.md allows each of these, so none is a bug, but each can hurt a player. All are on `--seed 3`.
1. **`s` can lose the game.** Never close, and press `s` after tick 169 of the second tide, with 151 food and 4 health. The results say that you've been poisoned, since the shell takes four ticks to close. ↓ would do no better, but the ticket offers `s` as the safe choice when health is low.
2. **A held Space can reopen you if the keyboard is slow to start repeating.** In the first tide, press Space after tick 42 and hold it. If the first repeat comes after tick 46, you take 4 harm, and if it comes at once you take none. On a real terminal, a delay of 660 ms reopened the shell, and delays of 250 and 500 ms didn't.
3. **Leaning on Space opens a shell that's already shut.** In the first tide, press ↓ after tick 40, and hold Space from tick 46. You take 4 harm before you're shut again. The same happens if you pause at tick 46 and hold Space to resume.

### What I tried, and found nothing wrong in
- Twenty whole games through a `Session`, dodging the foul water with random keys mixed in, and with random keys in the notebook and the replays. They had 100 tides, of which 44 were sat out. Nothing panicked. Food and missed food always added up to the good water, and health and the score carried over.
- Seeds 0 to 399,999, with the tests' two players. The one who reads the shells won every game unharmed, and the one who follows the crowd won none.
- The built program in tmux: a tide that was sat out, with its results, notebook, replay and the next tide's marks and guesses.
- During a tide: Ctrl-Z and `fg`, Ctrl-S, stray Esc and Alt keys, invalid UTF-8, and sizes from 1 by 1 to 500 by 200. Also `NO_COLOR`, three other kinds of terminal, bad values of `--seed`, and no terminal. Capital letters do nothing, so neither `p` nor `q` works with Caps Lock on.
