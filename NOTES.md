# Notes

## Rules that must always hold
1. Every leg stays within its weight and balance limits, whichever open drafts are committed and
   whichever are dropped, and after any amendments, or revisions of the limits.
2. Room that an uncommitted removal would free is never lent to another draft.
3. A granted draft can always commit, and the commit makes just its latest granted change.
4. I'm refused outright only if no mix of the open drafts would let my change through. If I'm told
   to wait, I get a definite answer once the drafts that were named are settled, unless another
   draft or amendment has been granted, or the limits have been revised, meanwhile. A move's failure
   under rule 12 counts as a definite answer.
5. No container is aboard twice, or is removed twice, or is in two open drafts.
6. A grant, an amendment, a commit or a revision of the limits is never half made. One that I was
   told of is never lost, whatever others do at the same moment, and even if the program is killed
   or the power fails.
7. Amending never costs me my room. At every moment, my open draft has wholly its old change or
   wholly its new one, and can commit.
8. An older request to amend a draft never overwrites a newer one.
9. Revising the limits never changes the committed cargo.
10. A command never changes any voyage but the one that it read.
11. No row of a file that's accepted goes uncounted, unless it's blank.
12. A move never overwrites figures that were committed after its command began.

## Other rules

### Judging a change
- Balance is trim and list alone. Height, slots, stack weights and hull stress aren't checked. The
  limits are for the containers, so whoever supplies them allows for the ship, its fuel and its
  ballast.
- A total that's exactly at its limit is within it. A voyage's first cargo has to be within its
  limits too.
- A draft may use the room that it frees itself. Two drafts never share room, even if one planner
  made both.
- Each total is judged by itself, from its best and worst values. So a change that needs a draft to
  commit for one limit, and to be dropped for another, is told to wait, and is refused once that
  draft is settled.
- A wait names every draft that would shift a total that's in doubt, however little, so closing only
  some of them may be enough. Waiting reserves nothing, and there's no queue. A later draft or
  amendment may get the room first or prolong the wait, and a revision may end it or prolong it.

### Commands that overlap
- A command begins when it first reads the plan, which it does before it reads its file. A session's
  `amend` begins anew each time that it's typed.
- A command that may change the plan waits for its turn at the folder for as long as that takes,
  whatever `--wait` says. One that's suspended during its turn, as by Ctrl-Z, delays every other
  change until it goes on or is ended.
- A move is out of date even if its container was changed and then changed back, or left and came
  back as it was. A commit that repeats a container's figures exactly makes no move out of date.
- An amendment that's waiting, or still being read, fails if its draft is closed or amended, even to
  the same change. So of two for one draft, the first to be granted wins, even if it's the older.
  Amendments of two drafts may wait for each other until their time is up.
- A revision never waits for drafts, and one that's refused isn't remembered. Of two at once, both
  may succeed, and the one that's made last stands, even if it began first.

### Planners and sessions
- Only the planner who made a draft may amend, commit or drop it. A planner's name is taken on
  trust, so a colleague can use it to drop a forgotten draft. The folder's permissions decide who
  gets in.
- A session's `amend FILE` never waits, and takes `-` as a file's name.
- After any answer to `amend`, or a reply that fails, a session says why, keeps its draft and asks
  again. That covers a bad file, a failing disk, and a damaged or missing plan or folder. It gives
  up, with exit code 1, only if its draft is closed or is no longer its own, or if its input ends,
  which drops the draft.
- A session counts as running while it has its locks in the folder. A folder that's renamed, or
  whose files are restored, keeps them. A copy has none, even if it takes the folder's name, and
  nor has a folder that's taken to another disk. The sessions' drafts are dropped there, and their
  planners learn of it at `commit` or `amend`. If the locks can't be tested, as when the file
  `sessions` can't be read or is a link, the draft keeps its room until it's dropped by its number.

### Replaced folders and failing disks
- If the voyage is started again, even just like the old one, any change, amendment or revision that
  had begun fails. So does a session's next reply, which also fails after a backup from before its
  grant is restored. An amendment fails if a restored backup has a different draft, and a `hold`
  fails if a copy replaces its folder before its grant. Between turns, voyages from the earliest
  builds, which have no id, are told apart only by their ports.
- If the folder is renamed, or its link is pointed elsewhere, once a command has begun its turn or is
  waiting for it, the command takes effect in the old folder. If the folder is deleted, it fails.
- An edit to plan.json that keeps the rules, such as a lighter container or an older backup, is
  believed, and a NUMBER on the command line always means the plan that's there now.
- A command that's killed, or whose disk is full or failing, may have made its change without saying
  so, and `status` shows whether it did. A commit that wasn't made leaves the draft its room, and can
  be tried again.

### Files and names
- Names are compared exactly, including their case, so letters that only look alike, such as Latin
  and Cyrillic A, make different names. A container can't be added under a name that has an
  invisible character, or any space but a plain one. A second call at a port, or a second journey by
  one container, needs a name of its own.
- A container weighs more than 0 and at most 1,000,000 t, and is at most 10,000 m from the reference
  point each way. Nothing is rounded, so a number with too many places is an error.
- In a CSV file, blank rows, unknown columns, spaces around a cell and the case of headings are
  ignored. But a space outside a cell's quotes is an error, and so is a line feed or a carriage
  return in any cell, even in a heading or a row that's otherwise blank.

### Which mistake is reported
- A file's first mistake is reported, except that a line break in a cell, or a stray quote, comes
  ahead of other kinds on earlier lines. `limits` reports a leg that's missing, extra, repeated,
  renamed or out of order as "the legs differ", even where `init` would have other words for it.
- `amend` reports an unknown, closed or colleague's draft ahead of any mistake in the change. A
  closed or amended draft comes ahead of a move that's out of date. That names every container to
  check, and comes ahead of a refusal or a wait.
