# Reviews

## 2027-01-09, at 0523a44
I found no wrong value in a scene, no lost data and no panic. I found two small bugs in the ranking, each worth half a point or less.

### What I tried
- 6,000 generated shows with pins, barred lamps, least levels and `--fill`, against a model written apart from the program. It checked the dimmers, wheels, aims, room for effects, matching, doubles, both sections about effects and the ranking. Ten shows differed, all by bug 1.
- Coarse mixes against every mix at full strength. None was over a thousandth of Oklab's unit from the best.
- Files that were cut short, doubled or not UTF-8, repeated and `null` fields, each form of CSS color, control characters in names, an empty show and rig, and the largest numbers.
- An `--out` that reaches an input by a hard link, a linked folder or /dev/stdin, a full or closed output, the scenes fed back in as a show, a kill while saving, and three runs saving to one file.
- Shows with 2,000 lamps, with 10,000 cues, and with 1,000 colors and spots. Each took 7 seconds or less.

### Bugs
**1. A loss of exactly half a point is sometimes left out of the ranking.** The show:

    {"stage": {"width": 1000, "depth": 1000, "height": 1000},
     "spots": {"s": {"x": 0, "y": 300, "z": 100}},
     "lamps": [{"name": "Key", "at": {"x": 0, "y": 0, "z": 500}, "aim": "s"}],
     "cues": [{"number": "1", "changes": [{"lamps": ["Key"], "level": 31}]},
              {"number": "2", "changes": [{"lamps": ["Key"], "level": 41}]}]}

The rig:

    {"stage": {"width": 1000, "depth": 1000, "height": 1000},
     "lamps": [{"name": "Par", "at": {"x": 0, "y": 0, "z": 500}, "dimmer": 10,
                "color": {"rgb": 255}, "beam": {"fixed": {"x": 0, "y": 300, "z": 100}}}]}

Both cues should be ranked. They burn at 30% and 40%, so each is off by 1%, and README.md leaves out only what's "under 1% of a dimmer". The program ranks cue 1 alone, against rule 9 in NOTES.md. On this dimmer, levels 11 and 21 are dropped too.

The same happens for places. Give the Par a dimmer of 100, and move it to x 50, y 50. Both cues are ranked, for "7% of the stage out of place". Now move Key to x 100, y 100 and the Par to x 150, y 150, which is just as far apart. The ranking says "None."

**2. Cues that tie exactly can be ranked out of the show's order.** The show, with a rig whose `lamps` is `[]`:

    {"stage": {"width": 1000, "depth": 1000, "height": 1000},
     "colors": {"teal": "#00c8b4"}, "spots": {"s": {"x": 0, "y": 300, "z": 100}},
     "lamps": [{"name": "A", "at": {"x": 0, "y": 0, "z": 500}, "aim": "s", "color": "teal"},
               {"name": "B", "at": {"x": 0, "y": 0, "z": 500}, "aim": "s", "color": "teal"}],
     "cues": [{"number": "1", "changes": [{"lamps": ["A"], "level": 80}]},
              {"number": "2", "changes": [{"lamps": ["A", "B"], "level": 40}]}]}

Cue 1 should be first. By README.md's table, one missing lamp at 80 loses just as much as two at 40, and points are "rounded only as they're printed". NOTES.md says that exact ties keep the show's order. The program puts cue 2 first, and with `--top 1` it shows only that one. (NOTES.md does count each loss to a millionth of a point, but says so only of choosing a part's worst lamp.)

### For the owner to decide
I saw each of these. They follow README.md or NOTES.md, but could hurt on the night.

1. **Should the report say when a part plays under its least level?** With a least level of 30:
   - The CSS color `green` is a dark preset, so the lamp plays at 15. #400000 gives 7, and black gives 0. The report says nothing. The ticket asks for this.
   - A cue that's marked as a blackout gives 0, which is the open question in NOTES.md.
   - The part may get no lamp. If there's one lamp, and Wash is at 60 while Key is only raised to 30, Wash takes it. And if the only lamp just switches, Key gets none and that lamp stays spare. The report says "has no stand-in", as for any part. A pin prevents both.
   - A coarse dimmer rounds down as well as up, so `"dimmer": 8` gives 25%. Only the ranking says so, and `--top` can cut that off.
2. **Should a wheel prefer its brighter slot?** Slots count for their hue alone. With `navy` before `blue` on a wheel, the band's `blue` is played through `navy`. With #202020 before `white`, white is played through the gray. Neither counts as a loss.
3. **Should an effect on a head that points straight down be reported?** One that only pans just spins the beam, and a circle becomes more of a line. Neither counts as a loss. README.md gives the first as a limit.
4. **Should a slanted `line` keep its slant?** A line with `pan` and `tilt` of 20 is sent the same swings on two heads that differ only in a `reversed` pan, so the two draw mirror images. NOTES.md says only that the way around isn't kept.
5. **Should the share of an effect that's kept be counted in degrees?** It's counted in the head's steps, with the full swing rounded up. So an 8-bit head with 270° of tilt that keeps 10.6° of a 14° swing, which is 75.6%, is listed as narrowed below 75%, at "71%". This can only give a needless warning, and never hides one.
