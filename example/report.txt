Stand-ins
  Key      on Front 1
  Spot L   on Mover 1
  Spot R   on LED 1
  Floor    has no stand-in
  (spare)  Blinder stays dark

Moving effects on fixed lamps
  Spot R on LED 1  can't run swirl in cues 3 to 3.5

Cues that lost the most
  1. Cue 3 (Chorus) lost 111 points
     70  Floor   no stand-in
     35  Spot R  no swirl, 7° off singer
      4  Spot L  amber becomes #ff8000
      2  Key     warm becomes #ffe4c0, 8% of the stage out of place
  2. Cue 3.5 (Solo) lost 60 points
     35  Spot R  no swirl, 7° off singer
     20  Floor   no stand-in
      4  Spot L  amber becomes #ff8000
     <1  Key     warm becomes #ffe4c0, 8% of the stage out of place
  3. Cue 2 (Verse) lost 4 points
      2  Key     warm becomes #ffe4c0, 8% of the stage out of place
      2  Spot R  7° off singer
     <1  Spot L  teal becomes #00ffff
  4. Cue 1 (Walk on) lost 2 points
      2  Spot R  7° off singer
     <1  Spot L  teal becomes #00ffff
