# Reviews

## 2027-01-09, of bec763c

### Bugs

**1. A command that's taking its turn overwrites a new voyage that's started under the folder's
name.** In a copy of example/, with `margins` on the PATH:

```sh
awk 'BEGIN { print "container,from,to,weight,forward,starboard"
  for (n = 0; n < 50000; n++) print "A" n ",Oslo,Brest,0.001,0,0" }' > big.csv
margins v init limits.csv big.csv
margins v draft more-fish.csv --as ann
margins v commit 1 --as ann & ann=$!
while flock -n v true; do :; done; sleep 0.01; kill -STOP $ann  # Like Ctrl-Z during her turn.
mv v old
margins v init limits.csv cargo.csv               # Started a voyage of 2 legs, with 3 containers.
margins v draft less-paper.csv --as bob           # Granted as draft 1.
margins v commit 1 --as bob                       # Draft 1 is committed.
sed s/,100,/,70,/ limits.csv | margins v limits - # The limits are revised.
kill -CONT $ann; wait                             # Draft 1 is committed.
margins v cargo | wc -l                           # 50002
```

- *Right:* `v` keeps the new voyage, with 2 containers and a limit of 70 t. Ann's commit either
  fails or is made in `old`. Rule 6 says that a commit or a revision that I was told of is never
  lost, whatever others do at the same moment, and README.md says "If the plan was replaced, the
  command fails."
- *Seen:* every command reports success, and the new voyage is gone, with Bob's commit and the
  revision. `v` has the old voyage's 50,001 containers and its limit of 100 t. In `old`, Ann's draft
  is still open.
- It also happens after `rm -r v`, when another folder is moved to `v`, and when `v` is a link that's
  pointed elsewhere. With 100,000 containers, all four happened without suspending anything. `draft`
  and `limits` did the same on the 3-container example, when they were held up during their turn.

**2. A session loses its draft if the plan is damaged just when it's told to commit.** This is much
less serious, since it says that it failed. Start `margins v hold less-paper.csv --as ann`, and once
it's granted, copy v/plan.json aside and cut it to 100 bytes, as an editor or `cp` may for a moment.
Type `commit`, and then put the copy back.

- *Right:* it keeps its draft and asks again, as NOTES.md says of a session that can't save a commit.
  A session's `amend` is said to go on after the same damage.
- *Seen:* it says "plan.json is damaged" and exits with 1. With the plan whole again, `commit 1` says
  "draft 1 has already been dropped".

### For the owner to decide
Each of these was seen, and could hurt a user. Most are deliberate, and in NOTES.md.

- **Old limits stay in force after the ship sends tighter ones.** With 88 t aboard and a draft of
  12 t, a limit of 90 t is refused, and the draft then commits to 100 t. That's the open question in
  NOTES.md. And after a limit of 80 t is refused, a new draft of 12 t is still granted, with no
  warning.
- **Older figures can replace newer ones.** A `limits -` for 120 t that began first, but whose input
  came late, undid a revision to 90 t. Both said "The limits are revised."
- **A CSV file that's cut short may be believed,** since its last line needs no line end. A last
  `max_list` of 50 was taken as 5, and an amendment's last `starboard` of 12.5 as 1.
- **Ditto marks swallow a row.** With a lone `"` in a `note` column on two rows running, the second
  row's 50 t was left out, and the draft was granted. It's valid CSV, but a grant doesn't say how
  many containers it has.
- **One container can be aboard under two names that look the same.** Beside `PAPER1`, `paper1` was
  granted, and so was `PAPER1` followed by U+2800 or U+FFF9, though these usually show as nothing
  and NOTES.md rules out invisible characters. So were both of Unicode's spellings of `é`.
- **A number may mean another draft after a backup is restored.** Ann was granted draft 1 for 1 t,
  and after a restore, draft 1 for 12 t. `commit 1` committed the second.
- **A plan.json that has lost a leg's limits isn't called damaged.** With them deleted by hand,
  5,000 t was granted on that leg.
- **A suspended command holds up every commit,** if it's stopped during its turn. The message that
  the others get after 10 s doesn't say which process to end.

### What else was tried
No other bug was found. All of this was on the built program.

- About 3,600 random drafts, amendments, commits, drops and revisions, with limits at and just past
  the totals. Each exit code and each figure in `status`'s table was compared with a separate model
  that tries every mix.
- About 70 odd CSV files, covering quotes, line ends, headings, numbers and names, and the largest
  limits.
- The program piped into itself, closed and full standard streams, a linked folder, a linked or cut
  plan.json, and one voyage inside another. A waiting `draft` whose folder is swapped for a copy, and
  then deleted, fails safely, but says only "it's closed".
- 100 revisions that were killed at random moments, and a revision with four commands waiting.
- 100,000 containers with 5,000 open drafts, where a command took at most 0.3 s, and with 40 planners
  waiting, where a commit took about a second at most.

Separate accounts, network file systems and real power cuts weren't tried.

## 2027-01-09, second review, of c4be476

The code hasn't changed since the review above, so its bugs 1 and 2 are still open.

### Bugs
All three are minor, and each reports a failure. The steps are for a copy of example/, after
`margins v init limits.csv cargo.csv`.

**3. A session loses its draft if plan.json is missing for a moment.** This is like bug 2, but it
also hits `amend`. Start `margins v hold less-paper.csv --as ann`, and once it's granted, run
`mv v/plan.json v/aside`, as an editor or a restore may. Type `amend less-paper.csv` or `commit`, and
then move the file back.

- *Right:* it keeps its draft and asks again. Rule 7 says that amending never costs me my room, and
  NOTES.md says that a session that can't save a commit keeps its draft.
- *Seen:* it says "there's no voyage here. Start one with init", and exits with 1. With the plan
  back, `commit 1` says "draft 1 has already been dropped".

**4. Nothing can be changed through a folder name that ends in `/.`.** Run
`margins v draft less-paper.csv --as ann`, and then `margins v/. commit 1 --as ann`. A script gets
such a name from `"$PWD/$folder"` when the folder is `.`.

- *Right:* "Draft 1 is committed." It's the same folder, and `status`, `cargo` and `show` accept it.
- *Seen:* exit code 1, and "(an invalid path, such as one with a name that's empty, . or .., or
  contains a slash): the path or the operation is invalid". `init`, `draft`, `hold`, `amend`, `drop`
  and `limits` do the same. `.`, `./`, `..` and `v/` all work.

**5. A command whose answer can't be written exits with 101.** Run
`margins v draft less-paper.csv --as ann > /dev/full`, which is like logging to a full disk.

- *Right:* one of README.md's exit codes, which has 1 for "any other failure". `status > /dev/full`
  exits with 1.
- *Seen:* "The program couldn't write its standard output.", and 101. The draft was granted, so
  asking again is told to wait for it. `init`, `limits` and `commit` also exit with 101.

### For the owner to decide
Each of these was seen, could hurt a user, and isn't in the list above.

- **A move that waited undoes a colleague's correction of the same container.** Ann's draft removes
  STEEL1 and adds it at 40 t instead of 30. Bob's change moves it a metre forward, so it repeats the
  30 t, and with `--wait` he's told "draft 1 (ann) also has STEEL1". When Ann commits, he's granted
  with no warning. After his commit the plan has 30 t again, so 10 t aboard isn't counted.
- **A session may commit a change that its planner has replaced.** A backup was taken after the
  grant, and restored after "Draft 1 is amended." `commit` then committed the old change, and
  reported success. Piping in `amend typo.csv` and `commit` also commits the old change, and exits 0.
- **After a disk error, a commit that was reported as failed may have been made.** When the last
  flush failed, a session gave the error and asked again, but `drop` then said "already been
  committed". NOTES.md warns of this only for `draft`, `amend` and `limits`, and says that the
  session keeps its draft. After the same error in a session's `amend`, `commit` made the new change.
- **An older amendment often beats a newer one,** if both are waiting: 6 times in 10. The newer one
  says that it failed, as NOTES.md allows, but rule 8 reads as if it would win.
- **Renaming the folder ends its sessions' drafts.** After `mv v w`, the draft still shows as held in
  `w`, but typing `commit` says "there's no voyage here", and it's dropped.
- **`--wait` fails if the kernel has no file watches left,** with "too many files are open", even
  for a change that would be granted at once.
- **The earliest builds can't share a folder with this one, even if nobody amends.** Once this build
  had saved the plan, sessions of fea2d20 and 6aaa70c called it damaged, and lost their drafts.
  README.md says to upgrade everyone only "before anyone amends".

### What else was tried
No other bug was found. All of this was on the built program.

- About 5,600 runs with one system call made to fail, or the process killed at it, by `strace`, for
  `draft`, `hold`, `amend`, `commit`, `drop`, `limits` and `status`. No change was half made, none
  that was confirmed was lost, and a colleague's session could always still commit.
- About 8,100 sessions from 12 planners at once, with amendments, kills during commits, 1,800
  requests to revise the limits, and the lock file being deleted. The cargo was what they'd been told.
- 16,000 generated cargo files, half of them corrupted. Those that were taken were compared with
  another CSV reader, and differed only in counting a stray byte-order mark as blank.
- A session on a terminal, with Ctrl-C, Ctrl-D, a hang-up and typing ahead, and 27 odd names for its
  `amend`. Odd folder names, draft numbers and times, and a link that's re-pointed while a command
  waits for its turn.
- Folders from four earlier builds, with their sessions and waiters still running.
- Moving 100,000 containers in one change, beside 5,000 open and 200,000 closed drafts. Also 20,000
  legs, 3 million containers, 16,384 columns and a million blank rows. None took over 2 s.

Separate accounts, network file systems and real power cuts still haven't been tried.
