# Last Clam Open

A terminal game. You're a clam in a murky river, and you eat only while you're open. Foul water drifts down unseen, and your only warning is the way your upstream neighbors snap shut. Some are reliable, some are jumpy and some just copy the others. After each tide, a replay shows the water and who started each false alarm.

Eat enough in each of five tides, without being poisoned. Your score is all that you ate.

## Running it
It needs a UTF-8 terminal of at least 80 by 24, and saves nothing.

    stet build
    tmp/main              # a random river
    tmp/main --seed 3     # the same river every time

| Key | During a tide | In the replay |
|-|-|-|
| Space | close or open | pause or play |
| ↓ ↑ | close, open | next, previous false alarm |
| ← → | | back, forward a second |
| p | pause or resume | pause or play |
| Enter | begin or resume | go on |
| q | quit | quit |

Foul water that reaches you is at least three lanes wide, and moves with the flecks. Grit is narrower, and panic is usually faster.

## What's proved
The proofs cover calls that return.
- **The water.** A tide starts clean. At each tick, all water moves one column down its own lane, and new water enters only at the upstream edge.
- **Food and harm.** Each tick that your shell isn't shut adds one harm if your cell is foul, and otherwise one food. A tick spent shut adds neither.
- **Closing.** The shell takes four ticks to close, which no move can hurry or stop.
- **The neighbors.** A reliable clam shuts just for foul water in its cell, a jumpy one for foul or gritty water there, and a copycat for a shut neighbor that it can see. Each reopens three ticks after its last fright.
- **Blame.** A clam that shuts for its own water starts an alarm in its own name. A copycat carries the alarm of a neighbor that it can see.
- **The record.** Playing a tick keeps the scene before it, and changes no earlier one.
- **The murk.** What you can see of the bed depends on the shells, and on nothing about the water, the temperaments or the alarms.

## What's only tested
- The keys, the timing and all drawing, including that the screen hides the water during a tide and shows it truly in the replay.
- Collecting the false alarms from the record.
- Laying out the bed and the patches, deciding how a tide and a game end, and carrying health and food between tides.
- The balance. On sample rivers, a player who knows the copycats and watches only shells survives unharmed. Staying shut, staying open and following the crowd all lose.

Indexes and ranges that the compiler can't prove are checked as the game runs, and so is the rule that a finished tide can't go on.
