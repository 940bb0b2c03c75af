# recue

Moves a band's lighting cues onto a festival's different lamps. It matches the lamps by position and ability, turns each cue's changes into a complete scene, substitutes the nearest colors, aims the moving lamps at the same spots, and ranks the cues that lost the most.

Build it with `stet build`, and try the example:

    tmp/main example/show.json example/festival.json --out tmp/scenes.json --top 1

It saves [these scenes](example/scenes.json), and prints:

    Stand-ins
      Key      on Front 1
      Spot L   on Mover 1
      Spot R   on LED 1
      Floor    has no stand-in
      (spare)  Blinder stays dark

    Moving effects on fixed lamps
      Spot R on LED 1  can't run swirl in cues 3 to 3.5

    Cues that lost the most
      1. Cue 3 (Chorus) lost 111 points
         70  Floor   no stand-in
         35  Spot R  no swirl, 7° off singer
          4  Spot L  amber becomes #ff8000
          2  Key     warm becomes #ffe4c0, 8% of the stage out of place
      Not shown: 3 cues that lost something.

If a moving lamp keeps under 75% of an effect while it's lit, there's one more section before the ranking, whatever `--top` is:

    Effects narrowed below 75%
      Spot on Mover  swirl narrowed in cues 1 to 2, 4

It goes by how far the head swings, and not by how far the beam moves. So an effect that only pans, on a head that points straight down, just spins the beam and isn't reported. Nor is a slanted line that a head mirrors, or a swing that a coarse head widens to its whole steps.

`--top` is 10 unless you give it. An option that's given twice is refused, even with the same value, and `-o` and `--out` are one option. The exit code is 0 when the scenes were saved, whatever was lost, 1 for a mistake in a file, 2 for a wrong command line or a file that can't be read, and 3 if the report or the scenes couldn't be written. After a mistake in a file or on the command line, nothing is saved.

## Saying who plays what, and filling the stage
These two options work alone or together.

**`--plan PLAN`** reads JSON like this. Any list may be left out.

    {"pins": [{"part": "Wash", "on": ["Par 4", "Par 2"]}], "barred": ["Mover"],
     "least": [{"part": "Key", "level": 30}]}

A pin puts one of the band's lamps, a part, on exactly those festival lamps, whatever it loses. The first is its stand-in, and the rest are its doubles. With `"on": []` it gets none. A barred lamp stays dark. The other parts and lamps are matched as if the pinned and barred ones weren't there. An unknown name, a part that's pinned twice or a festival lamp that's named twice is a mistake in the file.

A least level, a whole number from 0 to 100, keeps enough light on a part for the cameras. Wherever the part's level is lower, even 0 or before it's first lit, it plays at its least level, on its stand-in and its doubles. **A blackout is still completely dark, whatever the least levels are,** and the part comes back up in the next cue. Only the level is raised, so a dark preset still dims the lamp, and black is still off. The matching, `--fill`, the room for effects and the report all go by the raised levels, and being raised costs no points in itself. A part may be pinned and have a least level too. Any other level, an entry without `part` or `level`, an unknown part or one that's in this list twice is a mistake in the file.

**`--fill N`**, from 0 to 99, then has each spare double the part for which it costs least, if that's at most N. The cost is the [points](#points) that it would lose over the show, divided by the part's brightness summed over all cues, to the nearest hundredth. So `--fill 9` takes a lamp that's right in every way but 30% of the stage out of place. Only parts that have a stand-in and aren't pinned are doubled, and a tie goes to the first in the show.

A double plays its part all show, in its own values and aimed from its own place. It has its own lines in the sections about effects. In each cue, a part loses the points of the lamp that plays it worst, and the ranking names that lamp:

    Stand-ins
      Spot      on Mover 1, doubled on Par, Mover 2
      (barred)  Blinder stays dark
    ...
      1. Cue 2 lost 31 points
         31  Spot on Par  no swirl, 10% of the stage out of place

## The files
They're all JSON. A point is `x`, `y` and `z` in whole centimeters from the middle of the stage's front edge: to the audience's right, upstage and up. Both inputs have a `stage`, with its `width`, its `depth` and the `height` of its overhead lamps. A color is written as in CSS.

**The show** ([example](example/show.json)):

| Field | What it has |
|-|-|
| `colors` | The color presets, by name. |
| `spots` | The points that lamps are aimed at, by name. |
| `effects` | Moving effects, by name: a `shape` (`circle`, `eight` or `line`), the degrees that it swings to each side in `pan` and `tilt`, and `period_ms`. |
| `lamps` | Each lamp's `name`, the point that it's `at`, the spot that it starts with as its `aim`, and perhaps its first `color`. It starts dark, and white unless you say. |
| `cues` | In running order. Each has a `number`, which is text, and may have a `name`, `delay_ms`, `fade_ms`, `follow_ms`, `"blackout": true` and `changes`. |

A change lists its `lamps`, and sets any of `level` (0 to 100), `color`, `aim` and `effect`. The effect `off` stops one, and an effect that's `null` is refused.

**The festival's rig** ([example](example/festival.json)) has `lamps`, each with these:

| Field | What it has |
|-|-|
| `name`, `at` | What it's called, and where it is. |
| `dimmer` | The value for full brightness. It's 1 for a lamp that only switches. |
| `color` | `{"rgb": MAX}`, `{"gel": COLOR}`, or `{"wheel": [...]}` with a `value` and a `color` for each slot. |
| `beam` | `{"fixed": POINT}` for the point that it's focused on, or `{"moving": HEAD}`. |

A head's `pan` and `tilt` each spread the values from 0 to `max` over `degrees`, and may be `reversed`. Its `mount` is `hanging` unless you say `standing`. With tilt at its middle, a hanging head points straight down and a standing one straight up. With pan at its middle too, more tilt takes the beam toward `facing`, in degrees clockwise from the audience as seen from above (0 unless you say). More pan turns a hanging head clockwise, and a standing one counterclockwise.

**The scenes** give each cue's heading and, for every festival lamp, its `dimmer`, its `color` and, if it moves, its `pan`, `tilt` and `effect`, all in that lamp's own values.

## Points
A lamp at full brightness loses these, and one at half brightness loses half.

| Loss | Points |
|-|-|
| No stand-in | 100 |
| Out of place, with both stages scaled to one size | 1 for a tenth of the stage, 25 for half, 100 for all of it, and on by the square for a pinned lamp |
| Off its spot | 1 for each degree after the first 2 |
| Another color | 50 for each unit of distance in Oklab, so 27 from red to blue |
| An effect on a fixed lamp | 30, or a share of that for one that's narrowed |
| A dimmer that's too coarse | half a point for each percent, whatever the brightness |

A fade on a lamp that only switches costs no points.

The ranking leaves out a loss that's too small to see: under half a point at full brightness, or under 1% of a dimmer. The rest are added and ranked with their fractions, and rounded only as they're printed.

**Points that are less than a millionth apart count as equal.** So a run of totals in which each is that near to the next is one tie. Cues that tie keep the show's order, and so do the parts in a cue. Of a part's lamps that tie for the worst, the first in the rig is named. A loss that ties with half a point is ranked, and a lamp that's no better than none, or ties with that, isn't used unless it's pinned. Where points are rounded, for the report or for `--fill`, an amount that ties with a half goes up.

The matching has two limits. Where two choices of stand-ins save exactly as much, no particular one is promised. And its solver counts in about four billion steps of the most that any lamp saves, so in a show of 1,000 cues it may not tell apart two savings that differ by 0.00002 of a point.

## What's proved, and what's tested
The proofs begin after the JSON of each file has been read, and end before the scenes are written as JSON. They say what's true of a run that finishes, and not that every run does: an index or a sum that isn't proved safe is checked as the command runs. What's said of a stand-in holds for a double too.

**Reading the show.** Proved:
- The transfer gets the file's cues in the file's order, each with its number, name, timing and blackout mark, and the file's lamps with their places and first looks.
- A cue changes just what the file says, to the color, spot or effect of that name. Of two changes, the later wins.
- A show is refused just when it repeats a lamp's name or a cue's number, uses an unknown name, calls an effect `off`, has a change with no lamps or a `null` effect, or sets a level above 0 in a blackout.

Parsing the JSON is only tested, with its defaults, its ranges, its CSS colors and its refusal of unknown or repeated fields. So are the checks of the festival's wheels and focus points.

**Reading the plan.** Proved:
- The transfer gets just the file's pins, barred lamps and least levels, by their names and in their order.
- Once its JSON is read, a plan is refused just when it has an unknown part or lamp, pins a part twice, gives a part two least levels, names a festival lamp twice, or has a pin without `part` or `on`.

That the message names the culprit is only tested. So is refusing a least level that's out of range or has no `part` or `level`, which the JSON reader does.

**Least levels.** Proved:
- Outside a blackout, a part plays at its own level or its least level, whichever is higher. Its color, aim and effect don't change.
- Its stand-in is sent that level, less what a dark preset takes off, to within one step of its dimmer.
- A least level never lowers a level, and raises no part but its own.
- Without `least`, or where every least level is 0, every part plays just what the show says.

A part can still get less light than its least level. Unless it's pinned, it may get no stand-in. Its preset may be dark, and a coarse dimmer may round it down. There's no separate warning for that.

That least levels of 0 leave the whole report and the scenes unchanged is only tested. Generated shows with least levels are also compared with a copy in which every cue was edited by hand.

**The scenes.** Proved:
- There's one scene for each cue, in the same order and with the same timing.
- In a cue that's marked as a blackout, every dimmer is 0.
- A stand-in is dark just when its part, raised to any least level, is at 0 or black. A spare or a barred lamp is always dark, with the same values in every scene.
- Every scene sets every lamp, with whole numbers in its ranges. That includes an effect's full swing.
- Each level, color, aim and effect carries forward until a cue changes it. A blackout changes every level to 0, and that carries forward too. A least level is applied after that.
- A head is aimed anew at each new spot, and stays put for as long as its spot does.
- While a part is black, its stand-in keeps the color values of the cue before, or those for white in the first cue.
- A head takes the shortest move to a new spot, unless that leaves a lit effect there under 75%. Then it takes the pose that it would take from the middle of its travel, if that keeps more of the effect and is no farther off the spot. "Farther" ignores the first 2°, and a difference of up to a tenth of a degree. A spot that's just where the head hangs leaves it as it is.
- On a moving lamp, an effect is sent with its own `shape` and period. Its pan and its tilt are each narrowed only where they reach the end of their travel, so a circle can be flattened, even to a line.
- No slot of a wheel is nearer in hue to the band's color than the chosen one, and none that's as near is brighter, going by the strongest of its red, green and blue. That the first listed wins if they still tie is only tested. A lamp that mixes with eight bits or more shows the very hue. On a coarser one, no mix at full strength that's one step away is nearer.

These rules, and those for the report, rest on measures that are only tested: a color's hue, how near two hues are, how far a head is off its spot, and what percent of an effect it keeps. Of that percent, it's proved only that a swing of under three quarters of its degrees always counts as under 75%. A slightly wider one can count too, since the percent is taken in the head's whole steps.

Also only tested: that a head is aimed as near to its spot as its travel allows, that its shortest move really is the shortest, and writing the scenes as JSON. The mixes and the aiming are compared with brute force. A move is rounded to the head's steps after it's chosen, so a coarse head keeps the shorter move even where a pose the long way around would land nearer.

**Who plays what.** Proved:
- A barred lamp is never lit, a pinned part plays on just its lamps with the first as its stand-in, and no lamp plays two parts.
- `--fill` only turns spares into doubles, of parts that have a stand-in and aren't pinned. It never changes a stand-in, or any value of a lamp that would play without it.

That a part has at most one stand-in is checked on every run. It's proved that the check can't be skipped, and if it failed, the command would stop before it printed or saved anything.

Which lamps the matching and `--fill` choose is only tested, and so is that they choose any. Parts with effects win their moving lamps first, and the rest are matched to save the most points, as [NOTES.md](NOTES.md) says. The tests compare that with brute force, with a plain count of the points, and with a matching that has the pinned and barred ones taken out. They also generate lamps that save exactly nothing, and shows with their cues in another order.

**The report.** Proved:
- For every cue that gives an effect to a fixed lamp, whatever `--top` is, a line names both lamps, the effect and a run of cues that includes that one. Those lines name no other cues.
- The same holds for every cue in which a lit head keeps under 75% of an effect.
- Before it's cut at `--top`, the ranking has every cue in which a loss was found, once, with the total of its parts' points. The highest total is first, except that totals that [tie](#points) keep the show's order.
- A lit part always counts as a loss if it has no stand-in, or if its effect is given to a fixed lamp.
- In each cue, a part has the losses of just the lamp on which they add up to the most, and a tie goes to the first in the rig.

Finding the other losses is only tested, and so are the points for each, which decide the order. Generated shows are compared with a plain count of the table above. That equal losses do come out within a millionth of each other is only tested, on generated ties, and so is the order of parts that tie in a cue.

Printing the ranking and the list of stand-ins is only tested too, as is the order of the sections and their lines. So is the cleaning of control characters from names, though it's proved that a cleaned line has no ASCII ones.

**The files.** Proved:
- The scenes aren't saved until the report has been printed, and both come from the same transfer of the files that were named, with the given `--fill`.
- Nothing is saved but `--out`, and not until the system has said that it isn't the show, the rig or the plan.

The proofs begin once the command line has been read, so refusing a repeated option is only tested. That the file is saved whole or not at all is tested, under simulated crashes and disk faults. Generated shows are also run through the whole command, and a script checks every value of a show with 200 lamps and 1,000 cues, with and without the two options and least levels, which transfers in a second or two.
