# Notes

## Rules that must always hold
1. **Foul water comes from upstream.** It travels with the current, and never appears in midstream.
2. **Every tick that I'm open feeds me or harms me,** by the water in my own cell. Nothing gets in while I'm shut.
3. **Closing takes a moment,** and always the same one, whatever keys I press.
4. **The other clams don't cheat.** They react only to the water touching them and to neighbors that they can see.
5. **Their shells are my only warning.** Nothing else on the screen gives the water away during a tide, until I swallow it.
6. **The replay tells the truth.** It shows the water that was there, and blames each false alarm on the clam that started it.
7. **Every tide can be survived,** but not by staying shut, and no game is won by staying open.
8. **If I hold Space during a tide, I end up shut,** and stay shut for as long as I hold it, even if my terminal lags or is too small for a while.
9. **No Space is ever ignored while I'm open** in a running tide.
10. **My score is all that I ate,** and it stays on the screen until I ask for a new river or quit.
11. **The notebook knows only my guesses and what finished tides' replays show.** It tells me nothing of an unfinished tide's water, and never peeks at a temperament.
12. **Using the notebook changes nothing** in the river, my shell, my health or my score.
13. **Sitting out never starves me.**
14. **Sitting out changes nothing in the water or in what my neighbors do,** in this tide or a later one.
15. **`n` never deals the river that has just ended.**
16. **A key that has reached the game takes effect before the river moves again,** however slowly my terminal draws.

## Other rules
- A tick is 0.2 seconds, and a tide is 250 ticks. The replay runs at double speed.
- A game has five tides, and you can starve or be poisoned first. Only the player's food and harm are counted.
- The tides need 120, 135, 145, 155 and 160 food, and bring more and more patches. Extra food counts for the score, but not toward the next tide.
- Health starts at 40, falls by one for each harm, and never recovers. At 0 the tide stops at once, and it still has a replay.
- A tide that's paused before its first tick shows its opening hint and "Enter begin", and not "Paused."
- A closing shell counts as open, for both food and harm.
- A shut shell opens at once. A move that's made while the shell is closing is ignored, so a double tap can't reopen it.
- Every Space during a tide counts as the last Space, whether or not it did anything. So does one that resumes it, after any kind of pause. Those from before the tide began or resumed don't count.
- The river also carries unseen, harmless grit, and that's what jumpy clams flinch at.
- The bed has 7 reliable clams, 7 jumpy ones and 10 copycats, and stays the same all game. The first clam in a lane is never a copycat.
- The player is downstream of them all, in a different lane each tide.
- A foul patch that misses the player's lane may be just two lanes wide, as grit may.
- A clam sees up to nine columns upstream, in its own lane and the two beside it, so none can see the player. A copycat takes three ticks to notice a shut neighbor, and ignores its own water.
- An alarm is judged as it starts, and is false if its starter's water wasn't foul then. It stays false, and tagged in the replay, even if foul water then reaches its starter.
- A copycat that notices several alarms together, true or false, carries the one from the neighbor that's first in the alphabet. It keeps that alarm until it opens, even if another keeps it shut.
- The replay lists the two latest false alarms, with their copycats. If more than two start in one tick, it lists all of those in a shorter form.
- A clam that has started a false alarm is marked `!` in every later tide of that game. All temperaments are shown when the game ends.
- In the notebook, only Tab, `q`, the arrows, `r`, `j`, `c` and `x` do anything. Those four letters do nothing elsewhere.
- Tab pauses a tide just as `p` does, and it resumes by the same keys and rules. Opening the notebook at the results doesn't pause the replay that follows.
- A snap is going from open to shut. It counts once, whatever made the clam shut. So a copycat that snaps in grit gets a `:`, and still no `!`.
- A tide's snaps are counted as soon as its results appear, up to and including its last tick. The notebook's `!` marks are the river's, so they wait for the next tide.
- In the notebook, ↑ and ↓ keep the place counted from upstream, or take the last clam of a shorter lane.
- Any guess is allowed, even against the evidence.
- A guess shows after its clam's `!` on the river, but not in the replay, and after its name on the last screen.
- Every screen lists Tab if it works there, and "s sit out" just when that works. The replay calls the notebook "notes", to fit 80 columns.
- With `NO_COLOR`, the player's lane looks like the others, so no screen names a color or a shade.
- Enter does nothing on the game's last screen, and `n` does nothing on any other.
- While the terminal is too small or lags, a replay waits, and then goes on by itself.
- A tick that falls due while the terminal lags is put off to the clock's next beat, so a terminal that's always slow makes a tide longer.
- Resizes during a lag count in order with the keys. Quitting waits its turn too.
