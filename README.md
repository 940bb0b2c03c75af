# recue

recue moves a band's light show onto a festival's lamps. The band's cues were written for its own lamps, and each records only what changes. The festival's desk needs complete scenes, for different lamps in different places. recue chooses a festival lamp for each of the band's, gives it the nearest colors that it has, and aims it at the same spots if it can move. It saves the scenes, and prints a report of what was lost.

## The words that it uses
- A **part** is one of the band's lamps, with all that it does in the show. A **lamp** is one of the festival's, and the **rig** is all of those.
- A **stand-in** is the lamp that's chosen to play a part for the whole show. A **double** is a further lamp that plays the same part.
- A **spare** is a lamp that's left over. It plays no part, and stays dark. So does a **barred** lamp, which you have ruled out.
- A **cue** is one step of the band's show, and a **scene** is what every lamp is sent for that cue.
- A **spot** is a place that a part is aimed at, such as the singer. A moving lamp turns its **head** to point there, and a fixed lamp can't.
- An **effect** keeps a beam moving around its spot, as a swirl does.
- [**Points**](#points) measure what's lost. A part at full brightness loses 100 in a cue if it has no stand-in.

## Transferring a show
Build the command with `stet build`. Then give it the band's show, the festival's rig and a file to save the scenes in:

    tmp/main example/show.json example/festival.json --out tmp/scenes.json --top 1

It saves [these scenes](example/scenes.json), and prints this report:

    Stand-ins
      Key      on Front 1
      Spot L   on Mover 1
      Spot R   on LED 1
      Floor    has no stand-in
      (spare)  Blinder stays dark

    Moving effects on fixed lamps
      Spot R on LED 1  can't run swirl in cues 3 to 3.5

    Cues that lost the most
      1. Cue 3 (Chorus) lost 111 points
         70  Floor   no stand-in
         35  Spot R  no swirl, 7° off singer
          4  Spot L  amber becomes #ff8000
          2  Key     warm becomes #ffe4c0, 8% of the stage out of place
      Not shown: 3 cues that lost something.

The first section says which lamp plays each part. The second warns that LED 1 is fixed, and so can't run the swirl of Spot R. The last ranks the cues by the points that they lost, and says why. `--top` sets how many cues it explains, and is 10 unless you give it.

An option that's given twice is refused, even with the same value, and `-o` and `--out` are one option. After a mistake in a file or on the command line, nothing is saved.

| Exit code | What it means |
|-|-|
| 0 | The scenes were saved, whatever was lost. |
| 1 | A file has a mistake in it. |
| 2 | The command line is wrong, or a file can't be read. |
| 3 | The report or the scenes couldn't be written. |

## Saying who plays what
A plan lets you overrule the matching. [This one](example/plan.json) puts Floor on LED 1, keeps the Blinder dark, and holds Key at a level of 30 or more:

    {
      "pins": [{"part": "Floor", "on": ["LED 1"]}],
      "barred": ["Blinder"],
      "least": [{"part": "Key", "level": 30}]
    }

Name it with `--plan`:

    tmp/main example/show.json example/festival.json --plan example/plan.json --out tmp/scenes.json --top 1

Floor now has a stand-in, which Spot R had to give up:

    Stand-ins
      Key       on Front 1
      Spot L    on Mover 1
      Spot R    has no stand-in
      Floor     on LED 1
      (barred)  Blinder stays dark

    Moving effects on fixed lamps
      None.

    Cues that lost the most
      1. Cue 3 (Chorus) lost 183 points
         100  Spot R  no stand-in
          78  Floor   12° off drums, 101% of the stage out of place
           4  Spot L  amber becomes #ff8000
           2  Key     warm becomes #ffe4c0, 8% of the stage out of place
      Not shown: 3 cues that lost something.

Any of a plan's three lists may be left out.

**A pin** puts a part on exactly the lamps that it names, whatever it loses. The first is its stand-in, and the rest are its doubles. With `"on": []` it gets none.

**A barred lamp** stays dark. The other parts and lamps are matched as if the pinned and barred ones weren't there.

**A least level,** a whole number from 0 to 100, keeps enough light on a part for the cameras. Wherever the part's level is lower, even 0 or before it's first lit, it plays at its least level, on its stand-in and its doubles. A blackout is still completely dark, and the part comes back up in the next cue. Only the level is raised. The matching, `--fill`, the room for effects and the report all go by the raised levels, and being raised costs no points in itself. A part may be pinned and have a least level too.

A part can still get less light than its least level, and there's no separate warning for that. Unless it's pinned, it may get no stand-in. A dark preset still dims its lamp, black is still off, and a coarse dimmer may round it down.

A plan is refused if it has an unknown name, pins a part twice, gives a part two least levels or names a lamp twice. So is one with a level out of range, or an entry that lacks one of its two fields.

## Putting the spares to work
`--fill N` has each spare double the part for which it costs least, if that cost is at most N. N is from 0 to 99, and it works with or without a plan. [This larger rig](example/big_festival.json) has a second lamp at the front:

    tmp/main example/show.json example/big_festival.json --fill 9 --out tmp/scenes.json --top 1

Front 2 would have been spare, and now doubles Key:

    Stand-ins
      Key      on Front 1, doubled on Front 2
      Spot L   on Mover 1
      Spot R   on Mover 2
      Floor    on Deck
      (spare)  Blinder stays dark

    Moving effects on fixed lamps
      None.

    Effects narrowed below 75%
      Spot R on Mover 2  swirl narrowed in cues 3 to 3.5

    Cues that lost the most
      1. Cue 3 (Chorus) lost 41 points
         19  Floor           30° off drums
         14  Spot R          swirl narrowed to 52%
          7  Key on Front 2  30% of the stage out of place
      Not shown: 2 cues that lost something.

The cost is the [points](#points) that the spare would lose over the show, divided by the part's brightness summed over all cues, to the nearest hundredth. So `--fill 9` takes a lamp such as Front 2, which is right in every way but is 30% of the stage out of place. Only parts that have a stand-in and aren't pinned are doubled, and a tie goes to the first in the show.

A double plays its part all show, in its own values and aimed from its own place. It has its own lines in the sections about effects. In each cue, a part loses the points of the lamp that plays it worst, and the ranking names that lamp.

## Effects that are narrowed
A head that would run out of travel swings less far. In the last example, Mover 2 can't tilt far enough for the whole swirl. If a lamp keeps under 75% of an effect while it's lit, the report has that extra section, whatever `--top` is.

This warning goes by how far the head swings, and not by how far the beam moves. So an effect that only pans, on a head that points straight down, just spins the beam and isn't reported. Nor is a slanted line that a head mirrors, or a swing that a coarse head widens to its whole steps.

## The files
All the files are JSON, and a field that's unknown or repeated is refused. A place is `x`, `y` and `z` in whole centimeters from the middle of the stage's front edge: to the audience's right, upstage and up. The show and the rig each have a `stage`, with its `width`, its `depth` and the `height` of its overhead lamps. A color is written as in CSS.

**The show** ([example](example/show.json)) has these fields:

| Field | What it has |
|-|-|
| `colors` | The color presets, by name. |
| `spots` | The places that parts are aimed at, by name. |
| `effects` | Moving effects, by name: a `shape` (`circle`, `eight` or `line`), the degrees that it swings to each side in `pan` and `tilt`, and `period_ms`. |
| `lamps` | The parts. Each has a `name`, the place that it's `at`, the spot that it starts with as its `aim`, and perhaps its first `color`. It starts dark, and white unless you say. |
| `cues` | In running order. Each has a `number`, which is text, and may have a `name`, `delay_ms`, `fade_ms`, `follow_ms`, `"blackout": true` and `changes`. |

A change lists its parts in `lamps`, and sets any of `level` (0 to 100), `color`, `aim` and `effect`. The effect `off` stops one, and an effect that's `null` is refused. A blackout may set colors, aims and effects in the dark, but no level above 0.

**The festival's rig** ([example](example/festival.json)) has `lamps`, each with these:

| Field | What it has |
|-|-|
| `name`, `at` | What it's called, and where it is. |
| `dimmer` | The value for full brightness. It's 1 for a lamp that only switches. |
| `color` | `{"rgb": MAX}`, `{"gel": COLOR}`, or `{"wheel": [...]}` with a `value` and a `color` for each slot. |
| `beam` | `{"fixed": PLACE}` for the place that it's focused on, or `{"moving": HEAD}`. |

A head's `pan` and `tilt` each spread the values from 0 to `max` over `degrees`, and may be `reversed`. Its `mount` is `hanging` unless you say `standing`. With tilt at its middle, a hanging head points straight down and a standing one straight up. With pan at its middle too, more tilt takes the beam toward `facing`, in degrees clockwise from the audience as seen from above (0 unless you say). More pan turns a hanging head clockwise, and a standing one counterclockwise.

**The scenes** give each cue's heading and, for every lamp, its `dimmer`, its `color` and, if it moves, its `pan`, `tilt` and `effect`, all in that lamp's own values.

## Points
In each cue, a part at full brightness loses these points, and one at half brightness loses half.

| Loss | Points |
|-|-|
| No stand-in | 100 |
| Out of place, with both stages scaled to one size | 1 for a tenth of the stage, 25 for half, 100 for all of it, and on by the square for a pinned lamp |
| Off its spot | 1 for each degree after the first 2 |
| Another color | 50 for each unit of distance in Oklab, so 27 from red to blue |
| An effect on a fixed lamp | 30, or a share of that for one that's narrowed |
| A dimmer that's too coarse | half a point for each percent, whatever the brightness |

A fade on a lamp that only switches costs no points.

The ranking leaves out a loss that's too small to see: under half a point at full brightness, or under 1% of a dimmer. The rest are added and ranked with their fractions, and rounded only as they're printed.

**Points that are less than a millionth apart count as equal.** So a run of totals in which each is that near to the next is one tie. Cues that tie keep the show's order, and so do the parts in a cue. Of a part's lamps that tie for the worst, the first in the rig is named. A loss that ties with half a point is ranked, and a lamp that's no better than none, or ties with that, isn't used unless it's pinned. Where points are rounded, for the report or for `--fill`, an amount that ties with a half goes up.

The matching has two limits. Where two choices of stand-ins save exactly as much, no particular one is promised. And its solver counts in about four billion steps of the most that any lamp saves, so in a show of 1,000 cues it may not tell apart two savings that differ by 0.00002 of a point.

## What's proved, and what's only tested
What's proved holds for every input. What's only tested was tried on examples and on generated inputs.

The proofs begin after the command line and the JSON of each file have been read, and end before the scenes are written as JSON. They say what's true of a run that finishes, and not that every run does: an index or a sum that isn't proved safe is checked as the command runs. What's said of a stand-in holds for a double too.

Several of the proved rules, for the scenes and for the report, rest on measures that are only tested. These are a color's hue, how near two hues are, how far a head is off its spot, and what percent of an effect it keeps.

### Reading the show and the rig
Proved:
- The transfer gets the file's cues in the file's order, each with its number, name, timing and blackout mark. It gets the file's parts with their places and first settings.
- A cue changes just what the file says, to the color, spot or effect of that name. Of two changes, the later wins.
- A show is refused just when it repeats a part's name or a cue's number, uses an unknown name, calls an effect `off`, has a change with no parts or a `null` effect, or sets a level above 0 in a blackout.

Only tested:
- The JSON is parsed rightly, with its defaults, its ranges, its CSS colors and its refusal of unknown or repeated fields.
- A wheel that repeats a value is refused, and so is a lamp that's focused on itself.

### Reading the plan
Proved:
- The transfer gets just the file's pins, barred lamps and least levels, by their names and in their order.
- Once its JSON is read, a plan is refused just when it has an unknown part or lamp, pins a part twice, gives a part two least levels, names a lamp twice, or has a pin without `part` or `on`.

Only tested:
- The message names the culprit.
- The JSON reader refuses a least level that's out of range, or has no `part` or `level`.

### Who plays what
Proved:
- A barred lamp is never lit, a pinned part plays on just its lamps with the first as its stand-in, and no lamp plays two parts.
- `--fill` only turns spares into doubles, of parts that have a stand-in and aren't pinned. It never changes a stand-in, or any value of a lamp that would play without it.

Checked on every run:
- A part has at most one stand-in. It's proved that the check can't be skipped. If it failed, the command would stop before it printed or saved anything.

Only tested:
- The matching and `--fill` choose the right lamps, and choose any at all. Parts with effects win their moving lamps first, and the rest are matched to save the most points, as [NOTES.md](NOTES.md) says.

The tests compare those choices with brute force, with a plain count of the points, and with a matching that has the pinned and barred ones taken out. They also generate lamps that save exactly nothing, and shows with their cues in another order.

### Cues and levels
Proved:
- There's one scene for each cue, in the same order and with the same timing.
- Every scene sets every lamp, with whole numbers in its ranges. That includes an effect's full swing.
- In a cue that's marked as a blackout, every dimmer is 0.
- Each level, color, aim and effect carries forward until a cue changes it. A blackout changes every level to 0, and that carries forward too. A least level is applied after that.
- A stand-in is dark just when its part, raised to any least level, is at 0 or black.
- A spare or a barred lamp is always dark, with the same values in every scene.

### Least levels
Proved:
- Outside a blackout, a part plays at its own level or its least level, whichever is higher. Its color, aim and effect don't change.
- Its stand-in is sent that level, less what a dark preset takes off, to within one step of its dimmer.
- A least level never lowers a level, and raises no part but its own.
- Without `least`, or where every least level is 0, every part plays just what the show says.

Only tested:
- Least levels of 0 leave the whole report and the scenes unchanged.
- Least levels give the same report and scenes as a copy of the show in which every cue was edited by hand.

### Colors
Proved:
- No slot of a wheel is nearer in hue to the band's color than the chosen one. None that's as near is brighter, going by the strongest of its red, green and blue.
- A lamp that mixes with eight bits or more shows the very hue. On a coarser one, no mix at full strength that's one step away is nearer.
- While a part is black, its stand-in keeps the color values of the cue before, or those for white in the first cue.

Only tested:
- Of slots that still tie, the first listed wins.
- A coarse lamp's mix is the nearest of all its mixes, or very close to that. It's compared with brute force.

### Heads and effects
Proved:
- A head is aimed anew at each new spot, and stays put for as long as its spot does. A spot that's just where the head hangs leaves it as it is.
- A head takes the shortest move to a new spot, unless that leaves a lit effect there under 75%. Then it takes the pose that it would take from the middle of its travel, if that keeps more of the effect and is no farther off the spot. "Farther" ignores the first 2°, and a difference of up to a tenth of a degree.
- On a moving lamp, an effect is sent with its own `shape` and period. Its pan and its tilt are each narrowed only where they reach the end of their travel, so a circle can be flattened, even to a line.
- A swing of under three quarters of its degrees always counts as under 75%. Nothing more is proved of that percent. A slightly wider swing can count too, since the percent is taken in the head's whole steps.

Only tested:
- A head is aimed as near to its spot as its travel allows, and its shortest move really is the shortest. Both are compared with brute force. A move is rounded to the head's steps after it's chosen, so a coarse head keeps the shorter move even where a pose the long way around would land nearer.

### The report
Proved:
- For every cue that gives an effect to a fixed lamp, whatever `--top` is, a line names the part, the lamp, the effect and a run of cues that includes that one. Those lines name no other cues.
- The same holds for every cue in which a lit head keeps under 75% of an effect.
- Before it's cut at `--top`, the ranking has every cue in which a loss was found, once, with the total of its parts' points. The highest total is first, except that totals that [tie](#points) keep the show's order.
- A lit part always counts as a loss if it has no stand-in, or if its effect is given to a fixed lamp.
- In each cue, a part has the losses of just the lamp on which they add up to the most, and a tie goes to the first in the rig.
- A line that has been cleaned of control characters has no ASCII ones.

Only tested:
- The other losses are found, and each loss gets the right points, which decide the order. Generated shows are compared with a plain count of the table above.
- Equal losses come out within a millionth of each other, and parts that tie in a cue keep their order. Both are tried on generated ties.
- The ranking and the list of stand-ins are printed rightly, and the sections and their lines are in order.
- Names are cleaned of control characters.

### Saving the scenes
Proved:
- The scenes aren't saved until the report has been printed, and both come from the same transfer of the files that were named, with the given `--fill`.
- Nothing is saved but `--out`, and not until the system has said that it isn't the show, the rig or the plan.

Only tested:
- A repeated option is refused.
- The scenes are written rightly as JSON.
- The file is saved whole or not at all. That's tried under simulated crashes and disk faults.

Generated shows are also run through the whole command. One script runs the examples on this page. Another checks every value of a show with 200 parts and 1,000 cues, with and without a plan, least levels and `--fill`. That show transfers in a second or two.
