# Notes

## Open questions
- Where two choices of stand-ins save exactly as much, should a particular one win? Nothing says so, and the matching takes either, whatever the order of the cues. Its solver counts in about four billion steps of the most that any lamp saves, so in a show of 1,000 cues it may not tell apart two savings that differ by 0.00002 of a point.

## Rules that must always hold
1. A blackout is completely dark, on every one of the festival's lamps, whatever the least levels are.
2. My cues come out in the same order and with the same timing. None is added or dropped.
3. Every scene sets every lamp, and every value is a whole number within that lamp's range.
4. A setting carries forward until a cue changes it.
5. If one of my moving effects lands on a fixed lamp, I'm told.
6. Each lamp gives the nearest color that it has, and a moving lamp points at my spot if it can reach it.
7. My own files are never overwritten, and the desk never gets half a file of scenes.
8. Each of my lamps has at most one stand-in.
9. Every cue that lost something is in the ranking, the worst first.
10. If a lit effect is narrowed below 75%, I'm told. On a spot that's in reach, it's never just because of where the head had been.
11. Leaving room for an effect never takes a head farther off my spot, and never moves it while its spot stays the same.
12. Turning a lamp black never changes its color.
13. My plan is obeyed: a barred lamp is never lit, a pinned part plays on just its lamps, and no lamp plays two parts.
14. `--fill` only adds: it never changes a stand-in, or any value of a lamp that would play without it.
15. All that I'm promised of a stand-in holds for a double: blackouts are dark, settings carry forward, and I'm told of each effect that's lost or narrowed below 75%.
16. A least level never lowers a level, and raises no part but its own.
17. Without `least`, or where every least level is 0, the report and the scenes are as if there were no such list.
18. A plan that I name is never ignored or overwritten.
19. No slot of a wheel is nearer than the chosen one, and none that's as near is brighter.
20. Equal losses count as equal, whatever the order of my cues, wherever the lamps stand, and however the loss is shared among lamps or causes.

## Other rules
- A blackout sets every level to 0, and that carries forward. Colors, aims and effects carry through it.
- In every cue but a blackout, a part whose level is under its least level plays at its least level, even from 0 or before it's first lit. So it comes back up in the cue after a blackout, whether or not that cue changes it.
- A least level raises only the level, so a dark preset still dims the lamp and black is still off. The matching, `--fill`, the room for effects and the report go by the raised levels, and being raised costs no points in itself.
- A least level doesn't promise its part a lamp. The part competes for one as any other does, unless it's pinned.
- A festival lamp plays at most one part, as its stand-in or as a double. A double plays all show by every rule of a stand-in, in its own values and from its own place. Spares and barred lamps stay dark, white and at rest.
- A band lamp needs only the abilities that its lit cues use. One that's never lit gets no stand-in, unless it's pinned.
- A pin puts a part on exactly its lamps, whatever it loses. The first is its stand-in, and the rest are its doubles. A part that's pinned on no lamps is listed as any other without a stand-in, so as "is never lit" if it never is.
- The parts and lamps that the plan doesn't pin or bar are matched as if those that it does weren't in the files.
- Stand-ins are chosen once for the whole show, in two rounds that each save the most points in total. In the first, a part that has an effect while lit counts a fixed lamp at 70% of its worth, and only the pairs that give such a part a moving lamp are kept. The second matches all the other parts and lamps at their full worth. A head is judged as if it came to each spot from the middle of its travel.
- Unless it's pinned, a festival lamp isn't used for a part if it would lose as much as having no lamp, even if it's then spare.
- With `--fill N`, each spare doubles the part for which it costs least, if that's at most N, among the parts that have a stand-in and aren't pinned. A tie goes to the first in the show. The cost is the points that it would lose over the show, as the matching counts them at full worth, divided by the part's summed brightness. It's rounded to the nearest hundredth, and half a hundredth goes up.
- Lamps' places are scaled to the stage, but spots aren't, since the band stands the same way on any stage.
- A dark preset, such as #400000, is played as its full hue at a lower level, and black is off. For the dimmer and the points, a festival's gels and slots count for their hue alone.
- Of a wheel's slots that are equally near, as the points count it, the brightest is used, and then the first listed. That goes for a dark preset too, and for the white of a spare or a barred lamp.
- While a part's color is black, its stand-in keeps the color values that it had in the cue before, whether it mixes or has a wheel. In the first cue, it has those for white.
- A lamp that mixes with fewer than eight bits gets a mix at full strength that no mix a step away beats. From seven steps up, a mix that's more steps away can be nearer, in our trials by a thousandth of Oklab's unit.
- A lamp that's lit gets a dimmer value of at least 1, so one that only switches is fully on.
- A head moves in the cue that gives it a new spot, lit or dark. If it can't reach, it gets as near as it can. Two names for one point are the same spot.
- A head takes the shortest move, unless that leaves under 75% of an effect that it runs while lit before its next change of spot, and the pose that it would take from the middle of its travel keeps more of that effect. Then it takes that pose. Percents are as the ranking prints them, for the axis that's narrowed more.
- A head is "farther off its spot" only past the first 2°, as for the points, and with a tenth of a degree to spare. So an 8-bit head makes room though it may end a degree off, while a much coarser one stays on its spot, and its narrowed effect is reported.
- A lamp can't light a spot that's just where it hangs. That counts as 180° off, and a head stays as it is.
- An effect stays centered on its spot and keeps its period. It's narrowed where the head would run out of travel. Which way it goes around isn't kept.
- An effect on a fixed lamp is reported even in a cue where the lamp is dark, though it costs no points there.
- An effect that a moving lamp narrows below 75% is reported whatever `--top` is, but only in the cues where the lamp is lit.
- If two changes in a cue set the same thing, the later wins. Timing belongs to its own cue, and isn't inherited.
- A blackout may set colors, aims and effects in the dark. One that sets a level above 0 is refused.
- Unknown fields, unknown names and repeated names are refused, and then nothing is saved.
- A plan is refused too if it pins a part twice, names a festival lamp twice anywhere, or has a pin without `part` or `on`. So is one that gives a part two least levels, even equal ones, or has a least level without `part` or `level`, or one that isn't a whole number from 0 to 100.
- `"effect": null` in a change is refused too, since only `"off"` stops an effect. Any other `null` in a change is read as left out.
- In each cue, a part loses the points of just the lamp that plays it worst there. A tie goes to the first in the rig, whether that's the stand-in or a double.
- Doubles, spares, barred lamps and the lines about effects are listed in the rig's order.
- A cue that lost nothing isn't ranked.
- A cue's total can't be over 1.7 × 10²⁶ points, or the command stops before it prints or saves anything. That takes more than 30,000 pinned lamps, each 74,000 km out of place on a stage of 1 cm.
