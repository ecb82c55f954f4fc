# Reviews

## 2027-01-07, of c5f9616
Two bugs: one loses reported edits, and one is small.

### 1. An edit overwrites whatever mine has taken its folder's place
Restore a backup while a script is running, and record a closure in the restored mine:

```sh
tunnels pit init
printf '%s\n' 'exit portal' 'junction plat' 'area stope' 'tunnel decline portal plat' \
  'tunnel drive plat stope' | tunnels pit apply
cp -r pit backup
{ echo 'close drive'; echo 'open drive'; yes 'connected stope portal' | head -n 3000000; } > slow
tunnels pit apply slow > reports &   # the questions only make it last about a second
sleep 0.5; mv pit pit.old; cp -r backup pit
tunnels pit close decline            # "#6 close decline: region split", "cut off: stope", exit 0
wait                                 # exit 0, and its reports are also numbered from #6
tunnels pit status; tunnels pit escape stope; tunnels pit check
```

**Right answer:** `decline` is closed and `stope` is cut off, since an edit that was reported is
never lost (NOTES.md, rule 5). The script should go into the mine that it opened, or fail and leave
the restored one alone. README.md says to restore into an empty folder, as this does.

**What it did:** the closure is gone from the index and the journal, with no warning. `status` says
"0 of 1 work area cut off", `escape` sends people up `decline` as an open tunnel, and `check` says
that the index agrees with the journal. `pit.old` doesn't get the script's edits.

Two more ways to the same fault, with the same script, which exits with 0 each time:
- **A link is switched.** `current` links to the mine `north`, and `south` is another mine, with
  1,001 edits. During `tunnels current apply slow`, run `ln -sfn south current`. South's journal is
  cut from 50,827 bytes to 324, `tunnels south status` answers with north's work area and exit 0, and
  `rebuild` can't recover it. North doesn't get the edits.
- **The files are restored in place,** by `rm pit/*; cp backup/* pit`, from a backup that's one edit
  behind. Afterward `status`, `check` and `rebuild` all exit with 3, so the reported edits can't be
  read, and the restored mine is spoiled.

### 2. A mine can't be named by a path that ends in `/.`
**Input:** `tunnels pit/. status`, on a sound mine. `tunnels new/. init` fails too.

**Right answer:** that of `tunnels pit status`, since it's the same folder. `.`, `pit/` and `pit/./`
all work.

**What it did:** it exited with 3, the code for files that are damaged or can't be used, and printed
`"(an invalid path, such as one with a name that's empty, . or .., or contains a slash)": the path or
the operation is invalid`.

### For the owner to decide
Each of these was seen, may be deliberate, and could hurt a user. `pit` is the five-edit mine above.
- **`rebuild` can drop a reported closure and succeed.** Copy `pit`, close `drive` in one and add an
  area in the other, and put the second's journal in the first. `status` refuses it, but `rebuild`
  takes it with no warning, and `stope` reaches an exit again. It also takes a journal that has lost
  its last edit, if the index's first page is damaged too. Should it ask for confirmation?
- **Edits are accepted after damage earlier in the journal, and both cures lose them.** With a byte
  of edit #2 changed, `close drive` succeeds. Cutting the journal gives up that closure. Restoring
  only the journal, as README.md advises, overwrites its entry, and `rebuild` then refuses.
- **A script that's cut short inside its last name edits the wrong tunnel.** `close drive2`, cut to
  `close drive` with no line end, closes `drive`. Should a last line need its line end?
- **A move doesn't list an area that its closing cuts off and its opening reconnects,** though the
  ticket's words do. `move drive portal stope` prints only its first line. NOTES.md already asks.
- **One wrong word takes a trapped area off every list.** With `stope` cut off, `exit stope` says
  only "kind changed", and `status` then says "0 of 0 work areas cut off".
- **Names that look alike are different places.** `stope` with a zero-width space is accepted, and
  `status` then shows "stope" as both cut off and reaching an exit.
- **`risks` is silent about an area whose two ways out pass through one junction to one exit.**
  README.md warns of it, and the output doesn't.
- **`rebuild` repeats every past search.** At 100,000 places, closing and opening the one tunnel
  between two halves 1,000 times took it from 2 s to 55 s, while `check` took under a second.

### Also tried, with nothing found
- 1,500 random mines against a separate brute-force model, with ties, parallel tunnels, moves, odd
  and long names and rebuilds. It compared each report and answer, and the journal, but not which
  tunnel took over after a closure. `risks` and `escape` were compared on the 1,350 small ones.
- 1,200 files that were flipped, zeroed, cut short or given older pages, 300 kills during a script,
  and a limit on file size during a save and during its copy.
- Five shapes of mine at 100,000 places, where `risks` and `escape` took at most 0.6 s. A mine of
  600,000 places, and a name of 50 MB. The million-place figures in README.md weren't measured.
- Closed and full output, scripts from pipes and links, UTF-16, a second byte order mark, piping the
  program into itself, and one mine inside another.
- A link to a mine works. An `index` that links out of the folder is refused with exit 3.
