# Notes

## Open questions
- **Does a move fail if its container was changed and then changed back, or left and came back as it
  was?** It does, since the ticket says "has been committed with other" figures, "or has come
  aboard". To know that, plan.json records the last commit that took each container off or changed
  it, and earlier builds call a plan with that record damaged. The alternative is to compare only
  the figures then and now. That grants such a move, and keeps the plan readable by earlier builds.

## Rules that must always hold
1. Every leg stays within its weight and balance limits, whichever open drafts are committed and
   whichever are dropped, and after any amendments, or revisions of the limits.
2. Room that an uncommitted removal would free is never lent to another draft.
3. A granted draft can always commit, and the commit makes just its latest granted change.
4. I'm refused outright only if no mix of the open drafts would let my change through. If I'm told
   to wait, I get a definite answer once the drafts that were named are settled, unless another
   draft or amendment has been granted, or the limits have been revised, meanwhile. A move's failure
   under rule 12 counts as a definite answer.
5. No container is aboard twice, or is removed twice, or is in two open drafts.
6. A grant, an amendment, a commit or a revision of the limits is never half made. One that I was
   told of is never lost, whatever others do at the same moment, and even if the program is killed
   or the power fails.
7. Amending never costs me my room. At every moment, my open draft has wholly its old change or
   wholly its new one, and can commit.
8. An older request to amend a draft never overwrites a newer one.
9. Revising the limits never changes the committed cargo.
10. A command never changes any voyage but the one that it read.
11. No row of a file that's accepted goes uncounted, unless it's blank.
12. A move never overwrites figures that were committed after its command began.

## Other rules
- Balance is trim and list alone. Height, slots, stack weights and hull stress aren't checked. The
  limits are for the containers, so whoever supplies them allows for the ship, its fuel and its
  ballast.
- A total that's exactly at its limit is within it. Nothing is rounded: a number with too many
  places is an error.
- A draft may use the room that it frees itself. Two drafts never share room, even if one planner
  made both.
- Each total is judged by itself, from its best and worst values. So a change that needs a draft to
  commit for one limit, and to be dropped for another, is told to wait, and is refused once that
  draft is settled.
- A container is in at most one open draft, so a second change that names it has to wait.
- A wait names every draft that would move a total that's in doubt, however little. Closing only
  some of them may be enough.
- Waiting reserves nothing, and there's no queue, so a later draft or amendment may get the room
  first, or prolong a wait. A revision of the limits may end a wait either way, or prolong it.
- `--wait` limits the wait for drafts. A command that may change the plan waits for its turn at the
  folder for as long as that takes. One that's suspended during its turn, as by Ctrl-Z, holds up
  every other change until it goes on or is ended. `status`, `cargo` and `show` take no turn.
- Only the planner who made a draft may amend, commit or drop it. A planner's name is taken on
  trust, so a colleague can use it to drop a forgotten draft. The folder's permissions decide who
  gets in.
- An amendment may use its draft's room and containers, and an old removal counts only if it's
  listed again. What the draft no longer needs is free at once.
- While an amendment waits, the draft can still be committed, dropped or amended. The waiting one
  then fails, even if the other amendment left the change as it was. Two amendments may wait for
  each other until their time is up.
- Of two amendments of one draft that are both waiting, whichever is granted first wins, even if
  it's the older. The other fails and says so.
- An amendment begins when it first reads the plan, which it does before it reads its change. If the
  draft is closed or amended while the change is still being read, it fails once that's been read.
- `amend` reports an unknown, closed or colleague's draft ahead of any mistake in the change.
- A `draft` or a `hold` also begins when it first reads the plan. A session's `amend` begins anew
  each time that it's typed.
- A move that's out of date names every container to check, and fails even if it would otherwise be
  refused or told to wait. An amendment's closed or amended draft is reported ahead of that. A
  commit that repeats a container's figures exactly makes no move out of date.
- A `draft`, an `amend` or a `limits` that's killed, or whose disk fails, may have been granted
  without saying so. `status` shows it.
- A full or failing disk can stop a commit. The draft then keeps its room, and the commit can be
  tried again.
- A session whose input ends drops its draft, and exits with 1. One that can't save a commit or a
  drop, or finds the plan damaged or missing, or its folder missing, says so, keeps its draft, and
  asks again. After a disk error the commit, drop or amendment may have been made all the same.
- A session's `amend FILE` never waits, and takes `-` as a file's name. The session goes on after
  any answer, a bad or missing file, a failure to save, a damaged or missing plan, a move that's
  out of date, or another amendment that got in first. It fails if its draft is closed or is no
  longer its own.
- A session whose locks can't be tested, such as when the file `sessions` can't be read or is a
  link, counts as running. Its draft keeps its room until it's dropped by its number.
- A copy of the folder, or a move to another disk, has none of the sessions' locks, so their drafts
  are dropped there, even if the copy takes the folder's name. Their planners learn of it when they
  type `commit` or `amend`. A folder that's moved away and back keeps its locks, and so does one
  whose files are restored.
- If the voyage is started again, or a backup from before a session's grant is restored, the session
  fails when it's told to commit, drop or amend, and leaves the other drafts alone. A NUMBER on the
  command line always means the plan that's in the folder now.
- A change or an amendment that's still waiting, or still being read, when the voyage is started
  again fails, even if the new voyage is just like the old one. So does a `hold` whose folder is
  replaced by a copy before its grant, an amendment whose draft is different in a restored backup,
  and a revision whose file is still being read when the voyage is started again.
- If the folder is moved, or its link is pointed elsewhere, once a command has begun its turn or is
  waiting for it, the command takes effect in the old folder. If the folder is deleted, it fails.
- A command fails if it finds, as it saves, that something which took no turn has changed plan.json
  since it was read. Such a change is still lost if it comes during the last flush to disk.
- The earliest builds gave a voyage no id. Between turns, two such voyages are told apart only by
  their ports.
- An edit to plan.json that keeps the rules, such as a lighter container or an older backup, is
  believed.
- Planners have to share one machine. On NFS or SMB, two machines could grant the same room, or lose
  a commit.
- A voyage's first cargo has to be within its limits.
- New limits have to fit every mix of the open drafts, so they can't count on a removal that isn't
  committed. A revision never waits for drafts, and one that's refused isn't remembered.
- If the committed cargo fits new limits but an open draft's commit wouldn't, the revision is
  refused, with exit code 3 and the range that the drafts could produce. The old limits stay in
  force, and that draft can still commit under them.
- Of two revisions at once, both may succeed. The one that's made last stands, even if it began
  first.
- `limits` reports the first mistake in its file. A leg that's missing, extra, repeated, renamed or
  out of order is reported as "the legs differ", even where `init` would have other words for it.
- Names are compared exactly, including their case. A second call at a port, or a second journey by
  one container, needs a name of its own.
- A container can't be added under a name that has an invisible character, or any space but a plain
  one. Letters that only look alike, such as Latin and Cyrillic A, still make different names.
- A container weighs more than 0 and at most 1,000,000 t, and is at most 10,000 m from the reference
  point each way.
- In a CSV file, blank rows, unknown columns, spaces around a cell and the case of headings are
  ignored. But a space outside a cell's quotes is an error, since a stray quote could otherwise
  swallow the rows after it.
- A line break is a line feed or a carriage return. One in a cell is an error even in a heading or a
  row that's otherwise blank. It's reported, as a stray quote is, ahead of other kinds of mistake on
  earlier lines.
