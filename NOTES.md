# Notes

## Rules that must always hold
1. **Foul water comes from upstream.** It travels with the current, and never appears in midstream.
2. **Every tick that I'm open feeds me or harms me,** by the water in my own cell. Nothing gets in while I'm shut.
3. **Closing takes a moment,** and always the same one, whatever keys I press.
4. **The other clams don't cheat.** They react only to the water touching them and to neighbors that they can see.
5. **Their shells are my only warning.** Nothing else on the screen gives the water away during a tide, until I swallow it.
6. **The replay tells the truth.** It shows the water that was there, and blames each false alarm on the clam that started it.
7. **Every tide can be survived,** but not by staying shut, and no game is won by staying open.
8. **Space protects me.** It's never ignored while I'm open in a running tide. If I hold it during a tide, I end up shut and stay shut for as long as I hold it, even if my terminal lags or is too small for a while.
9. **A key that has reached the game takes effect before the river moves again,** however slowly my terminal draws.
10. **My score is all that I ate,** and it stays on the screen until I ask for a new river or quit.
11. **The notebook neither peeks nor meddles.** It knows only my guesses and what finished tides' replays show, and so nothing of an unfinished tide's water or of a temperament. Using it changes nothing in the river, my shell, my health or my score.
12. **Sitting out never starves me,** and changes nothing in the water or in what my neighbors do, in this tide or a later one.
13. **`n` never deals the river that has just ended.**

## Other rules
### Tides
- The tides need 120, 135, 145, 155 and 160 food, and bring more and more patches. Extra food counts for the score, but not toward the next tide. Only the player's food and harm are counted.
- Health starts at 40, falls by one for each harm, and never recovers. At 0 the tide stops at once, and it still has a replay.
- A foul patch that misses the player's lane may be just two lanes wide, as grit may.
- A tide that's paused before its first tick shows its opening hint and "Enter begin".

### Keys
- A shut shell opens at once. A move that's made while the shell is closing is ignored, so a double tap can't reopen it.
- Every Space during a tide counts as the last Space, even one that did nothing. Those from before the key that began or resumed it don't count.
- `s` works in a paused tide too. `n` works only on the last screen, where Enter does nothing.
- Every screen lists Tab if it works there, and "s sit out" just when that works. The replay calls the notebook "notes", to fit 80 columns.

### The neighbors
- The bed has 7 reliable clams, 7 jumpy ones and 10 copycats, and stays the same all game. The first clam in a lane is never a copycat. The player is downstream of them all, in a different lane each tide. All temperaments are shown when the game ends.
- A clam sees up to nine columns upstream, in its own lane and the two beside it, so none can see the player. A copycat takes three ticks to notice a shut neighbor, and ignores its own water. Every clam reopens three ticks after its last fright.
- An alarm is judged as it starts, and is false if its starter's water wasn't foul then. It stays false, and tagged in the replay, even if foul water then reaches its starter.
- A copycat that notices several alarms together, true or false, carries the one from the neighbor that's first in the alphabet. It keeps that alarm until it opens, even if another keeps it shut.

### The replay
- It runs at double speed, and lists the two latest false alarms, with their copycats. If more than two start in one tick, it lists all of those in a shorter form.

### The notebook
- It's laid out like the bed, with `YOU` at the end of the player's lane. The picked clam is in brackets, and each time it opens, that's the nearest one in the player's lane. No arrow wraps around, and ↑ and ↓ keep the place counted from upstream, or take the last clam of a shorter lane.
- Only the keys that README.md lists for it work there, and `r`, `j`, `c` and `x` do nothing elsewhere. It closes to the same screen, where a tide is paused just as by `p`. Opening it at the results doesn't pause the replay that follows.
- A snap is going from open to shut, whatever the cause, so a copycat that snaps in grit gets a `:`, and still no `!`. A tide's snaps, up to and including its last tick, are counted as soon as its results appear, but its `!` marks wait for the next tide. A new river starts with an empty notebook.
- Any guess is allowed, even against the evidence. It shows after its clam's `!` on the river, but not in the replay, and after its name on the last screen.

### The terminal
- With `NO_COLOR`, the player's lane looks like the others, so no screen names a color or a shade.
- While the terminal is too small or lags, a replay waits, and then goes on by itself.
- In a lag, resizes and quitting take their turn with the keys. A tick that falls due is put off to the clock's next beat, so a terminal that's always slow makes a tide longer.
