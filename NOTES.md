# Notes

## Open questions
SPEC.md is a brief, so these were decided without the owner.
- **Which desks' files should be read and written?** None is named, so the show, the festival's rig and the scenes are JSON of our own.
- **Do the lights come back by themselves after a blackout?** We say no, as a tracking desk does. A blackout sets every level to 0, and that carries forward. Colors, aims and effects carry through it.
- **Should spare festival lamps double the band's?** We say no. One lamp stands in for one lamp, and the spares stay dark.
- **What does "lost the most" mean?** We count points for missing lamps, position, level, color, aim and effects. The weights are a judgment that no lighting designer has tried yet.

## Rules that must always hold
1. A blackout is completely dark, on every one of the festival's lamps.
2. My cues come out in the same order and with the same timing. None is added or dropped.
3. Every scene sets every lamp, and every value is a whole number within that lamp's range.
4. A setting carries forward until a cue changes it.
5. If one of my moving effects lands on a fixed lamp, I'm told.
6. Each lamp gives the nearest color that it has, and a moving lamp points at my spot if it can reach it.
7. My own files are never overwritten, and the desk never gets half a file of scenes.
