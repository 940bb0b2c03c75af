# Notes
[README.md](README.md) explains the words that these rules use.

## Rules that must always hold
1. A blackout is completely dark, on every one of the festival's lamps, whatever the least levels are.
2. My cues come out in the same order and with the same timing. None is added or dropped.
3. Every scene sets every lamp, and every value is a whole number within that lamp's range.
4. A setting carries forward until a cue changes it.
5. If one of my moving effects lands on a fixed lamp, or is narrowed below 75% while it's lit, I'm told.
6. Each lamp gives the nearest color that it has. Of a wheel's nearest slots, it gives the brightest.
7. Turning a part black never changes its lamp's color.
8. A moving lamp points at my spot if it can reach it. Leaving room for an effect never takes it farther off, and never moves it while its spot stays the same.
9. On a spot that's in reach, a lit effect is never narrowed below 75% just because of where the head had been.
10. My show, the rig and my plan are never overwritten, and the desk never gets half a file of scenes.
11. A plan that I name is always obeyed: a barred lamp is never lit, and a pinned part plays on just its lamps. With or without a plan, each part has at most one stand-in, and no lamp plays two parts.
12. `--fill` only adds: it never changes a stand-in, or any value of a lamp that would play without it.
13. All that I'm promised of a stand-in holds for a double.
14. A least level never lowers a level, and raises no part but its own. One of 0 changes nothing in the report or the scenes.
15. Every cue that lost something is in the ranking, the worst first.
16. Equal losses count as equal, whatever the order of my cues, wherever the lamps stand, and however the loss is shared among parts or causes.

## Other rules
### Who plays what
- Stand-ins are chosen once for the whole show, in two rounds that each save the most points in total. In the first, a part that has an effect while lit counts only 70% of what a fixed lamp saves, and only the pairs that give such a part a moving lamp are kept. The second matches all the other parts and lamps by their full savings.
- A part needs only the abilities that its lit cues use. One that's never lit gets no stand-in, unless it's pinned.
- The matching and `--fill` judge a head as if it came to each spot from the middle of its travel, and count even the losses that are too small for the ranking.
- Spots aren't scaled to the stage as places are, since the band stands the same way on any stage.
- Spares and barred lamps rest at white, with their heads in the middle of their travel.

### Levels and colors
- A dark preset, such as #400000, is played as its full hue at a lower level. For the dimmer and the points, a festival's gels and slots count for their hue alone.
- A lamp that's lit gets a dimmer value of at least 1, so one that only switches is fully on.
- On a lamp that mixes with seven steps or more but under eight bits, a mix that's several steps from the chosen one can be nearer, in our trials by a thousandth of Oklab's unit.

### Heads and effects
- A head moves in the cue that gives it a new spot, lit or dark. Two names for one point are the same spot.
- As it comes to a spot, a head leaves room for the effects that it runs while lit, up to its next change of spot.
- A spot that's just where a lamp hangs counts as 180° off.
- An effect stays centered on its spot, but which way it goes around isn't kept. The percent that it keeps is that of the axis that's narrowed more.

### The show's file
- Timing belongs to its own cue, and isn't inherited.
- A `null` level, color or aim in a change is read as left out.

### The report
- An effect on a fixed lamp is reported even in a cue where the lamp is dark, though it costs no points there.
- Doubles, spares, barred lamps and the lines about effects are listed in the rig's order.
- A part without a stand-in is listed as "is never lit" if it never is, even if it's pinned on no lamps.
- A cue that lost nothing isn't ranked.
- A cue's total can't be over 1.7 × 10²⁶ points, or the command stops before it prints or saves anything. That takes more than 30,000 pinned lamps, each 74,000 km out of place on a stage of 1 cm.
