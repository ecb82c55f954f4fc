# Notes

## Rules that must always hold
1. Two places are reported connected exactly when open tunnels join them.
2. A region is declared split only after every possible replacement link has been ruled out.
3. Each edit reports exactly the work areas that it cut off from every exit, or reconnected to one.
4. After a crash, I see the mine from before a command or after it, and never a cut whose search
   for a replacement didn't finish.
5. An edit that was reported to me is never lost, even if the power fails or someone else edits the
   mine at the same time.
6. A refused command or a drill changes nothing.
7. A damaged file gets me an error, and never a wrong answer.
8. A tunnel is called critical for a work area exactly when a drill that closes only that tunnel
   reports the area cut off.
9. Every route shown leads from the place to an exit, and each of its tunnels is open unless marked
   closed.
10. Two ways out never share a tunnel.
11. After a move, `connected`, `status`, `risks` and `escape` answer as if the tunnel had been
    entered with its new ends. It stays open or closed, and no other tunnel or place changes.
12. An edit waits for the commands that came before it on the same mine, however long they take. A
    question or a drill waits only for the edits that did. So a command sees every edit that was
    waiting when it came, unless that edit fails or is killed. `init`, `rebuild` and every `apply`
    count as edits.
13. An edit never changes a mine other than the one that it opened. README.md gives the two limits,
    which are swapping files during a save, and copying over them while an edit waits.
14. `rebuild` never gives up an edit that a readable index has seen. It refuses a journal that, with
    any waiting commit, doesn't begin with those edits. The index in an interrupted rebuild's commit
    counts too, until `index` is removed.

## Other rules

### Places and tunnels
- Only work areas are reported as cut off or reconnected. A region that splits into two sides that
  each have an exit is reported as split, with no area cut off.
- A work area that's added, or a place that becomes one, is reported as cut off if it has no way
  out. A place that stops being a work area isn't reported. Making a place an exit, or taking that
  away, reports the areas affected, as a tunnel does.
- A tunnel's places have to be on file already, so that a typing mistake can't invent one, and they
  have to differ. Several tunnels may join the same two places, and each can be travelled both ways.
- Nothing is renamed or removed, and only `move` changes a tunnel's ends. `tunnel` goes by the ends
  that it has now, and adding a tunnel again doesn't reopen it.
- An edit that changes nothing succeeds, says so, and isn't journaled. That includes moving a tunnel
  to the places that it already joins, in either order, which is "already on file".
- A move has one number, and costs about as much as a `close` and an `open`. Its first line always
  ends in `moved`. Then come the work areas that it cut off, and those that it reconnected, each in
  name order. It's refused for an unknown tunnel, then an unknown place, and then the same place
  twice, in the words that `close` and `tunnel` use.
- Names are compared byte for byte, even if they look alike, and listed in that order. They can't
  hold spaces or control characters. A place and a tunnel may share a name. On the command line, put
  `--` before a name that begins with a dash.

### Questions
- `connected`, `risks` and `escape` exit with 0 for any answer. A place is connected to itself.
- `risks` begins with its counts, even for an empty mine. It lists the work areas that are cut off,
  and then those with one way out, each in name order. Last come the tunnels that are critical for a
  work area, by most areas and then by name.
- In `status` and `risks`, a count has commas only before a noun, as in "1200 of 5,000 work areas".
- `escape` takes any kind of place, and refuses one that isn't on file. It shows no route for an
  exit, and marks nothing critical for a place that's cut off.
- A route ends at the first exit that it reaches, and its tunnels' names are ranked in walking order.
  Of two ways out, the better comes first. If pairs tie, any will do.
- With 100,000 places and 130,000 tunnels, `risks` and `escape` each answer within two seconds.

### Scripts
- A script's lines end with LF or CR LF. A comment that goes on past another kind of line end is
  refused, since it could hide edits.
- A script that's refused prints no reports, and names its first bad line.

### Waiting
- A command that has waited for 10 seconds says so.
- If a mine is moved or replaced while a question is waiting, the question asks the new mine.

### Files
- A mine's journal or index may be a link to another file in its folder, but not to one outside it.
- If a commit was saved but couldn't be copied into the other files, the command succeeds with a
  warning, and edits fail until the copy works. Questions are still answered, even on a disk that
  can't sync.
- An edit whose command was killed, or exited with 4, survives a power cut once a question or
  `journal` has shown it, unless the disk still couldn't sync.
- Only `journal`, `check` and `rebuild` read all of the journal.
- An index from before the last finished edit is refused, even while a commit waits to be copied.
- A waiting commit is refused, by `rebuild` too, if it doesn't carry on from the journal, or would
  replace a whole entry there.
- An index in the earlier format, CTF1, is refused until `rebuild` is run. Its journal and any
  waiting commit are kept.
