# Notes

## Open questions
- **Is a tunnel ever one-way?** SPEC.md doesn't say. Every open tunnel can be travelled both ways.
- **Is every place a work area?** SPEC.md speaks of places, work areas and exits. A place here is a
  work area, a junction or an exit, and only work areas are reported as cut off or reconnected.
- **Does "cut off" mean from an exit, or from the rest of the region?** From every exit. A region
  that splits into two sides that each have an exit is reported as split, with no area cut off.
- **Should a question be refused on a disk that can't sync?** Today it's answered, so that a failing
  disk doesn't hide the mine. It may then show an edit whose command was killed or exited with 4,
  and a power cut can still take that edit back.
- **Should an edit be refused if an earlier part of the journal is damaged?** Only `journal`,
  `check` and `rebuild` read all of it. Until one is run, edits succeed, and cutting the journal at
  the damage gives them up too. Noticing sooner would have every edit read the whole journal.
- **Should names that look alike be refused?** `stope` with a zero-width space after it is accepted,
  as a different place. Refusing it would need a way to keep reading mines that have such a name.

## Rules that must always hold
1. Two places are reported connected exactly when open tunnels join them.
2. A region is declared split only after every possible replacement link has been ruled out.
3. Each edit reports exactly the work areas that it cut off from every exit, or reconnected to one.
4. After a crash, I see the mine from before a command or after it, and never a cut whose search
   for a replacement didn't finish.
5. An edit that was reported to me is never lost, even if the power fails or someone else edits the
   mine at the same time.
6. A refused command or a drill changes nothing.
7. A damaged file gets me an error, and never a wrong answer.

## Other rules
- An edit that changes nothing succeeds, says so, and isn't journaled.
- A work area that's added, or a place that becomes one, is reported as cut off if it has no way
  out. A place that stops being a work area isn't reported.
- Making a place an exit, or taking that away, reports the areas affected, as a tunnel does.
- A tunnel's places have to be on file already, so that a typing mistake can't invent one, and they
  have to differ. Several tunnels may join the same two places.
- Nothing is renamed or removed, and a tunnel's ends never change. Adding a tunnel again doesn't
  reopen it.
- Names are compared byte for byte, and listed in that order. They can't hold spaces or control
  characters. A place and a tunnel may share a name. On the command line, put `--` before a name that
  begins with a dash.
- `connected` exits with 0 for either answer. A place is connected to itself.
- A script's lines end with LF or CR LF. A comment that goes on past another kind of line end is
  refused, since it could hide edits.
- A script that's refused prints no reports, and names its first bad line.
- An edit waits for the commands that are running on the same mine, however long they take. A
  question that comes meanwhile waits for the edit.
- If a commit was saved but couldn't be copied into the other files, the command succeeds with a
  warning. Questions still work, and edits fail until the copy does.
- An edit whose command was killed, or exited with 4, survives a power cut once a question or
  `journal` has shown it, unless the disk still couldn't sync.
- An index from before the last finished edit is refused, even while a commit waits to be copied.
- A waiting commit is refused, by `rebuild` too, if it doesn't carry on from the journal, or would
  replace a whole entry there.
- An index in the earlier format, CTF1, is refused until `rebuild` is run. Its journal and any
  waiting commit are kept.
- `rebuild` refuses a journal with fewer edits than a readable index has seen.
