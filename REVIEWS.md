# Reviews
Everything below has since been dealt with. Bugs 1 to 3 are fixed, and for bug 4 README.md was corrected. The owner said yes to questions 2 and 6, and settled the others as they stood.

## 2027-01-09, at 0523a44
I found no wrong value in a scene, no lost data and no panic. I found two small bugs in the ranking, each worth half a point or less.

### What I tried
- 6,000 generated shows with pins, barred lamps, least levels and `--fill`, against a model written apart from the program. It checked the dimmers, wheels, aims, room for effects, matching, doubles, both sections about effects and the ranking. Ten shows differed, all by bug 1.
- Coarse mixes against every mix at full strength. None was over a thousandth of Oklab's unit from the best.
- Files that were cut short, doubled or not UTF-8, repeated and `null` fields, each form of CSS color, control characters in names, an empty show and rig, and the largest numbers.
- An `--out` that reaches an input by a hard link, a linked folder or /dev/stdin, a full or closed output, the scenes fed back in as a show, a kill while saving, and three runs saving to one file.
- Shows with 2,000 lamps, with 10,000 cues, and with 1,000 colors and spots. Each took 7 seconds or less.

### Bugs
**1. A loss of exactly half a point is sometimes left out of the ranking.** The show:

    {"stage": {"width": 1000, "depth": 1000, "height": 1000},
     "spots": {"s": {"x": 0, "y": 300, "z": 100}},
     "lamps": [{"name": "Key", "at": {"x": 0, "y": 0, "z": 500}, "aim": "s"}],
     "cues": [{"number": "1", "changes": [{"lamps": ["Key"], "level": 31}]},
              {"number": "2", "changes": [{"lamps": ["Key"], "level": 41}]}]}

The rig:

    {"stage": {"width": 1000, "depth": 1000, "height": 1000},
     "lamps": [{"name": "Par", "at": {"x": 0, "y": 0, "z": 500}, "dimmer": 10,
                "color": {"rgb": 255}, "beam": {"fixed": {"x": 0, "y": 300, "z": 100}}}]}

Both cues should be ranked. They burn at 30% and 40%, so each is off by 1%, and README.md leaves out only what's "under 1% of a dimmer". The program ranks cue 1 alone, against rule 9 in NOTES.md. On this dimmer, levels 11 and 21 are dropped too.

The same happens for places. Give the Par a dimmer of 100, and move it to x 50, y 50. Both cues are ranked, for "7% of the stage out of place". Now move Key to x 100, y 100 and the Par to x 150, y 150, which is just as far apart. The ranking says "None."

**2. Cues that tie exactly can be ranked out of the show's order.** The show, with a rig whose `lamps` is `[]`:

    {"stage": {"width": 1000, "depth": 1000, "height": 1000},
     "colors": {"teal": "#00c8b4"}, "spots": {"s": {"x": 0, "y": 300, "z": 100}},
     "lamps": [{"name": "A", "at": {"x": 0, "y": 0, "z": 500}, "aim": "s", "color": "teal"},
               {"name": "B", "at": {"x": 0, "y": 0, "z": 500}, "aim": "s", "color": "teal"}],
     "cues": [{"number": "1", "changes": [{"lamps": ["A"], "level": 80}]},
              {"number": "2", "changes": [{"lamps": ["A", "B"], "level": 40}]}]}

Cue 1 should be first. By README.md's table, one missing lamp at 80 loses just as much as two at 40, and points are "rounded only as they're printed". NOTES.md says that exact ties keep the show's order. The program puts cue 2 first, and with `--top 1` it shows only that one. (NOTES.md does count each loss to a millionth of a point, but says so only of choosing a part's worst lamp.)

### For the owner to decide
I saw each of these. They follow README.md or NOTES.md, but could hurt on the night.

1. **Should the report say when a part plays under its least level?** With a least level of 30:
   - The CSS color `green` is a dark preset, so the lamp plays at 15. #400000 gives 7, and black gives 0. The report says nothing. The ticket asks for this.
   - A cue that's marked as a blackout gives 0, which is the open question in NOTES.md.
   - The part may get no lamp. If there's one lamp, and Wash is at 60 while Key is only raised to 30, Wash takes it. And if the only lamp just switches, Key gets none and that lamp stays spare. The report says "has no stand-in", as for any part. A pin prevents both.
   - A coarse dimmer rounds down as well as up, so `"dimmer": 8` gives 25%. Only the ranking says so, and `--top` can cut that off.
2. **Should a wheel prefer its brighter slot?** Slots count for their hue alone. With `navy` before `blue` on a wheel, the band's `blue` is played through `navy`. With #202020 before `white`, white is played through the gray. Neither counts as a loss.
3. **Should an effect on a head that points straight down be reported?** One that only pans just spins the beam, and a circle becomes more of a line. Neither counts as a loss. README.md gives the first as a limit.
4. **Should a slanted `line` keep its slant?** A line with `pan` and `tilt` of 20 is sent the same swings on two heads that differ only in a `reversed` pan, so the two draw mirror images. NOTES.md says only that the way around isn't kept.
5. **Should the share of an effect that's kept be counted in degrees?** It's counted in the head's steps, with the full swing rounded up. So an 8-bit head with 270° of tilt that keeps 10.6° of a 14° swing, which is 75.6%, is listed as narrowed below 75%, at "71%". This can only give a needless warning, and never hides one.

## 2027-01-09, a second look, at 567418a
I looked where the review above didn't, and found two more small bugs. Both change values in the scenes, and the ranking shows what's lost. I found no panic. The code hasn't changed since that review, so its bugs and questions still stand, and the numbers here go on from them.

### What I tried
- About 2,700 aims on ten kinds of head, with 10° to 1,080° of pan, each against every pose that the head has. That found bug 4.
- About 800 shows in which a lamp loses exactly as much as having none. That found bug 3.
- All 195,841 hues on 14 coarse mixers, from 1 step to 100, against every mix at full strength. NOTES.md is right: up to six steps the mix is the best, and after that it's within a thousandth.
- Repeated, empty and odd options, and an `--out` that's a dangling link, a descriptor, a read-only file, a very long name, or an input with `/`, `/.` or a missing folder in its path.
- About 75 small edits to the files: repeated preset and spot names, two kinds of color on one lamp, misplaced fields, numbers such as `40.0` and 2⁵³ + 1, a byte-order mark and deep nesting. Names in Persian, Chinese and emoji.
- Speed with heads, effects and `--fill` together: 200 parts with 1,000 cues, 10,000 festival lamps, and 1,000 lamps that all tie. Each took under 6 seconds, except 200 wheels of 256 slots, which took 14.

### Bugs
**3. A lamp that loses exactly as much as having none is sometimes used, and the order of the cues can decide it.** The show:

    {"stage": {"width": 1000, "depth": 1000, "height": 1000},
     "spots": {"s": {"x": 0, "y": 300, "z": 100}},
     "lamps": [{"name": "Key", "at": {"x": 0, "y": 0, "z": 500}, "aim": "s"}],
     "cues": [{"number": "1", "changes": [{"lamps": ["Key"], "level": 30}]},
              {"number": "2", "changes": [{"lamps": ["Key"], "level": 80}]},
              {"number": "3", "changes": [{"lamps": ["Key"], "level": 10}]},
              {"number": "4", "changes": [{"lamps": ["Key"], "level": 20}]},
              {"number": "5", "changes": [{"lamps": ["Key"], "level": 40}]},
              {"number": "6", "changes": [{"lamps": ["Key"], "level": 20}]}]}

The rig, whose lamp only switches:

    {"stage": {"width": 1000, "depth": 1000, "height": 1000},
     "lamps": [{"name": "Par", "at": {"x": 0, "y": 0, "z": 500}, "dimmer": 1,
                "color": {"rgb": 255}, "beam": {"fixed": {"x": 0, "y": 300, "z": 100}}}]}

Par should stay dark. Having no lamp loses 30 + 80 + 10 + 20 + 40 + 20 = 200 points, and Par loses 35 + 10 + 45 + 40 + 30 + 40 = 200. NOTES.md says that a lamp "isn't used for a part if it would lose as much as having no lamp". The program prints `Key  on Par`, and Par is fully on in all six scenes. With the same levels in the order 10, 20, 20, 30, 40, 80, it's dark in all six. Of 600 such ties, 51 used the lamp.

The same happens for places. Keep one cue at 100, give Par a dimmer of 100, and put Key at x -300, y -100 and Par at x 300, y 700. Par is used, and loses 100 points. Move both 100 upstage, and Key has no stand-in.

**4. A coarse head can miss a spot by more than its steps call for.** The show:

    {"stage": {"width": 1000, "depth": 1000, "height": 1000},
     "spots": {"singer": {"x": 0, "y": 300, "z": 150}},
     "lamps": [{"name": "Key", "at": {"x": -400, "y": -400, "z": 400}, "aim": "singer"}],
     "cues": [{"number": "1", "changes": [{"lamps": ["Key"], "level": 100}]}]}

The rig, whose head takes percents:

    {"stage": {"width": 1000, "depth": 1000, "height": 1000},
     "lamps": [{"name": "Mover", "at": {"x": -400, "y": -400, "z": 400}, "dimmer": 100,
                "color": {"rgb": 255},
                "beam": {"moving": {"pan": {"degrees": 540, "max": 100},
                                    "tilt": {"degrees": 270, "max": 100}}}}]}

Pan 89 and tilt 77 are 0.8° off the singer, which loses nothing. README.md says that "a head points as near to its spot as its travel and its steps allow", and rule 6 in NOTES.md says that it points at the spot if it can reach it. The program sends pan 56 and tilt 23, which are 2.5° off, and ranks the cue for "3° off singer". On this head, 24 of 600 aims were far enough off to be ranked though another pose wasn't. On 8-bit heads with 540° or 630° of pan, none was.

The program's pose is the shorter move, which NOTES.md also asks for. If that should win here, it's README.md's sentence that's wrong.

### For the owner to decide
I saw each of these. They may be as you want them, but could hurt on the night.

6. **Should a second `--plan` be refused?** Only the last one is read, and nothing says so. Say that dead.json is `{"barred": ["Mover 1"]}`, and cameras.json is `{"least": [{"part": "Key", "level": 30}]}`. On the example, `--plan dead.json --plan cameras.json` lights Mover 1 and exits with 0. With `--out dead.json` too, that plan is overwritten by the scenes. Many commands let the last option win, but here it goes against the aim of rules 7 and 13. I'd refuse it.
7. **Should a fade on a lamp that only switches count as a loss?** Take a part that fades to 100 and then to 0, over 10 seconds each. A lamp with `"dimmer": 1` in its very place wins it from one with a real dimmer that's 20 cm away, which stays spare. The scenes keep `fade_ms`, but that lamp can only snap on and off, and the ranking says "None."
8. **Should a widened effect be reported?** A swing is always rounded up to the head's steps. On bug 4's head, a circle of 1° is sent as 5.4° of pan and 2.7° of tilt. One of 6° is sent as 10.8° and 8.1°, though 5.4° is nearer on both. The report mentions neither, and README.md and NOTES.md speak only of narrowing.
