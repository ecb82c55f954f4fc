# Reviews

## 2027-01-07, of c5f9616
Two bugs: one loses reported edits, and one is small.

### 1. An edit overwrites whatever mine has taken its folder's place
Restore a backup while a script is running, and record a closure in the restored mine:

```sh
tunnels pit init
printf '%s\n' 'exit portal' 'junction plat' 'area stope' 'tunnel decline portal plat' \
  'tunnel drive plat stope' | tunnels pit apply
cp -r pit backup
{ echo 'close drive'; echo 'open drive'; yes 'connected stope portal' | head -n 3000000; } > slow
tunnels pit apply slow > reports &   # the questions only make it last about a second
sleep 0.5; mv pit pit.old; cp -r backup pit
tunnels pit close decline            # "#6 close decline: region split", "cut off: stope", exit 0
wait                                 # exit 0, and its reports are also numbered from #6
tunnels pit status; tunnels pit escape stope; tunnels pit check
```

**Right answer:** `decline` is closed and `stope` is cut off, since an edit that was reported is
never lost (NOTES.md, rule 5). The script should go into the mine that it opened, or fail and leave
the restored one alone. README.md says to restore into an empty folder, as this does.

**What it did:** the closure is gone from the index and the journal, with no warning. `status` says
"0 of 1 work area cut off", `escape` sends people up `decline` as an open tunnel, and `check` says
that the index agrees with the journal. `pit.old` doesn't get the script's edits.

Two more ways to the same fault, with the same script, which exits with 0 each time:
- **A link is switched.** `current` links to the mine `north`, and `south` is another mine, with
  1,001 edits. During `tunnels current apply slow`, run `ln -sfn south current`. South's journal is
  cut from 50,827 bytes to 324, `tunnels south status` answers with north's work area and exit 0, and
  `rebuild` can't recover it. North doesn't get the edits.
- **The files are restored in place,** by `rm pit/*; cp backup/* pit`, from a backup that's one edit
  behind. Afterward `status`, `check` and `rebuild` all exit with 3, so the reported edits can't be
  read, and the restored mine is spoiled.

### 2. A mine can't be named by a path that ends in `/.`
**Input:** `tunnels pit/. status`, on a sound mine. `tunnels new/. init` fails too.

**Right answer:** that of `tunnels pit status`, since it's the same folder. `.`, `pit/` and `pit/./`
all work.

**What it did:** it exited with 3, the code for files that are damaged or can't be used, and printed
`"(an invalid path, such as one with a name that's empty, . or .., or contains a slash)": the path or
the operation is invalid`.

### For the owner to decide
Each of these was seen, may be deliberate, and could hurt a user. `pit` is the five-edit mine above.
- **`rebuild` can drop a reported closure and succeed.** Copy `pit`, close `drive` in one and add an
  area in the other, and put the second's journal in the first. `status` refuses it, but `rebuild`
  takes it with no warning, and `stope` reaches an exit again. It also takes a journal that has lost
  its last edit, if the index's first page is damaged too. Should it ask for confirmation?
- **Edits are accepted after damage earlier in the journal, and both cures lose them.** With a byte
  of edit #2 changed, `close drive` succeeds. Cutting the journal gives up that closure. Restoring
  only the journal, as README.md advises, overwrites its entry, and `rebuild` then refuses.
- **A script that's cut short inside its last name edits the wrong tunnel.** `close drive2`, cut to
  `close drive` with no line end, closes `drive`. Should a last line need its line end?
- **A move doesn't list an area that its closing cuts off and its opening reconnects,** though the
  ticket's words do. `move drive portal stope` prints only its first line. NOTES.md already asks.
- **One wrong word takes a trapped area off every list.** With `stope` cut off, `exit stope` says
  only "kind changed", and `status` then says "0 of 0 work areas cut off".
- **Names that look alike are different places.** `stope` with a zero-width space is accepted, and
  `status` then shows "stope" as both cut off and reaching an exit.
- **`risks` is silent about an area whose two ways out pass through one junction to one exit.**
  README.md warns of it, and the output doesn't.
- **`rebuild` repeats every past search.** At 100,000 places, closing and opening the one tunnel
  between two halves 1,000 times took it from 2 s to 55 s, while `check` took under a second.

### Also tried, with nothing found
- 1,500 random mines against a separate brute-force model, with ties, parallel tunnels, moves, odd
  and long names and rebuilds. It compared each report and answer, and the journal, but not which
  tunnel took over after a closure. `risks` and `escape` were compared on the 1,350 small ones.
- 1,200 files that were flipped, zeroed, cut short or given older pages, 300 kills during a script,
  and a limit on file size during a save and during its copy.
- Five shapes of mine at 100,000 places, where `risks` and `escape` took at most 0.6 s. A mine of
  600,000 places, and a name of 50 MB. The million-place figures in README.md weren't measured.
- Closed and full output, scripts from pipes and links, UTF-16, a second byte order mark, piping the
  program into itself, and one mine inside another.
- A link to a mine works. An `index` that links out of the folder is refused with exit 3.

## 2027-01-07, a second review, of 24747e2
Two more bugs: an answer that misses a closure, and a slow drill. Neither loses data. The code hasn't
changed since the review above, so its bugs are still open.

### 1. A question overtakes a waiting closure if a third command is waiting too
With the five-edit `pit` from above:

```sh
yes 'connected stope portal' | head -n 10000000 > slow   # stands for any script that takes 2 s
tunnels pit apply slow > /dev/null &
sleep 0.5; tunnels pit status > /dev/null &
sleep 0.3; tunnels pit close drive &
sleep 0.5; tunnels pit escape stope
wait
```

**Right answer:** "stope is cut off", with `drive` marked closed. NOTES.md says that while an edit
waits, "a question that comes meanwhile waits for the edit".

**What it did:** `escape` said "stope has one way out" and sent people through `drive`, whose closure
had been entered half a second earlier. The closure was recorded afterward. That happened in 20 runs
of 20, and in none of 20 without the `status`. With `drill slow` for `apply slow`, and another edit
(`junction crib`) for `status`, it happened in 12 of 20.

### 2. A drill that tries each tunnel in turn takes minutes on twin drives with crosscuts
This mine has 100,002 places and 150,001 tunnels, and no single closure splits it:

```sh
{ printf '%s\n' 'exit a0' 'area b0' 'tunnel x0 a0 b0'
  for i in $(seq 50000); do
    printf '%s\n' "area a$i" "area b$i" "tunnel a$i a$((i-1)) a$i" "tunnel b$i b$((i-1)) b$i" \
      "tunnel x$i a$i b$i"
  done; } > plan
tunnels twin init; tunnels twin apply plan > /dev/null
awk '$1 == "tunnel" { print "close", $2; print "open", $2 }' plan > each
time tunnels twin drill each > /dev/null
```

**Right answer:** the reports in seconds. Each closed tunnel has a way round that's three tunnels
long. The mine loads in 2 s, and the same drill takes 6 s on a 316 by 316 grid, with more tunnels.

**What it did:** it took over 8 minutes, in each of two runs, and any edit waits for a drill. The time
is 0.5 s at 5,000 places, 1.9 s at 10,000 and 8 s at 20,000. README.md does say that one search "can
take as long as the side has spares", so the owner may choose to accept this.

### For the owner to decide
Each of these was seen, may be deliberate, and could hurt a user.
- **Waiting edits aren't made in the order that they came.** Set up bug 1 with `drive` closed, and
  make its last two commands `open drive` and `close drive`. In 17 runs of 20, `drive` ended up open,
  and the officer who closed it last was told "already closed". Should edits keep their order?
- **A suspended drill stops `escape` for as long as it's suspended,** once an edit is waiting. After
  10 s, `escape` prints "waiting for the lock on pit/journal: end the run that has it". The run that
  has that lock is the waiting edit, so the advice would discard a closure and leave the drill.
- **Giving up a damaged `commit` can leave part of a script.** Kill `tunnel raise stope portal`,
  `close drive`, `close raise` during its copy, cut the journal inside the second entry as a power
  cut might, and damage `commit`. README.md's cures then keep only the first edit, so `stope` has two
  ways out, where it had one before the script and none after it.
- **Giving up a `commit` can also drop a reported closure,** if it was reported with the warning that
  it's still to be filed. README.md doesn't say so, and `rebuild` gives only its count of edits.
- **`journal` doesn't list the sound edits just before the damage.** With edit #6 damaged, it prints
  the error and none of the first five, so one can't see what cutting the journal would keep.
- **A backup made with hard links isn't a copy.** After `cp -al pit trial`, closing `drive` in `trial`
  closes it in `pit` too.
- **README.md's figures for a million places are low for some mines.** Two random halves joined by
  one tunnel, with two million tunnels and every place but the exit a work area, took 910 MB of files,
  63 s to load and 5 s to split. It says 500 MB, 22 s and a second. `risks` and `escape` met theirs.

### Also tried, with nothing found
- 632 random mines of 60 to 1,500 places, with moves. Each of 27,525 tunnels that took over was open
  and on a route between the closed one's ends. Each of 21,379 pairs of ways out was as short as a
  separate search for the cheapest flow found.
- 3,300 runs of the built program with an error or a SIGTERM injected at each file call in turn, in
  `init`, `apply`, `move`, `rebuild`, `escape`, `journal` and `check`, some with a commit waiting.
  Each happened whole or not at all, with an exit code that agreed. Killed saves don't pile up files.
- An index, a journal and a waiting commit of over 4 GB each. The 16 GB limit wasn't reached.
- Mines written by two earlier builds, one CTF1 and one from just before `move`, with a commit
  stopped at each of the first three writes of its copy.
- Closing every tunnel of the grid and of the twin drives, without reopening, took at most 5 s.
- Folders named by `..`, `/./`, a command's name or bytes that aren't UTF-8; names such as `-100L`,
  `--` and `help`; input that's partly read already; pipes that don't block; and a long wait for the
  lock with standard error closed or full.
