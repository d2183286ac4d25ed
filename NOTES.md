# Notes

## Open questions
- SPEC.md has jumpy clams, but lets a clam react only to its water and its neighbors, which rules out flinching at random. So the river also carries unseen, harmless grit, and that's what jumpy clams flinch at. Is that what was meant?
- SPEC.md doesn't say whether a closing shell is open. Here it is, for both food and harm.
- SPEC.md doesn't say how a game ends. Here it has five tides, and you can starve or be poisoned first. Only the player's food and harm are counted.

## Rules that must always hold
1. **Foul water comes from upstream.** It travels with the current, and never appears in midstream.
2. **Every tick that I'm open feeds me or harms me,** by the water in my own cell. Nothing gets in while I'm shut.
3. **Closing takes a moment,** and always the same one, whatever keys I press.
4. **The other clams don't cheat.** They react only to the water touching them and to neighbors that they can see.
5. **Their shells are my only warning.** Nothing else on the screen gives the water away during a tide.
6. **The replay tells the truth.** It shows the water that was there, and blames each false alarm on the clam that started it.
7. **Every tide can be survived,** but not by staying shut, and no game is won by staying open.
