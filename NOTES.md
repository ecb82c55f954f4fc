# Notes

## Open questions
- **Is a tunnel ever one-way?** SPEC.md doesn't say. Every open tunnel can be travelled both ways.
- **Is every place a work area?** SPEC.md speaks of places, work areas and exits. A place here is a
  work area, a junction or an exit, and only work areas are reported as cut off or reconnected.
- **Does "cut off" mean from an exit, or from the rest of the region?** From every exit. A region
  that splits into two sides that each have an exit is reported as split, with no area cut off.

## Rules that must always hold
1. Two places are reported connected exactly when open tunnels join them.
2. A region is declared split only after every possible replacement link has been ruled out.
3. Each edit reports exactly the work areas that it cut off from every exit, or reconnected to one.
4. After a crash, I see the mine from before a command or after it, and never a cut whose search
   for a replacement didn't finish.
5. An edit that was reported to me is never lost, even if the power fails or someone else edits the
   mine at the same time.
6. A refused command or a drill changes nothing.
7. A damaged file gets me an error, and never a wrong answer.
