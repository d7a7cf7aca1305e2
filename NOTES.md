# Notes

## Open questions
- **What is "balance"?** It's taken to be two moments for each leg, in tonne-metres: trim (weight
  times distance forward) and list (weight times distance to starboard). Height, slots, stack
  weights and hull stress aren't checked. The limits are for the containers alone, so whoever
  supplies them allows for the ship, its fuel and its ballast.
- **Must a change that's told to wait have a chance?** Each total is judged by itself, from its best
  and worst values, as the spec describes. So a change that needs a draft to commit for one limit,
  and to be dropped for another, is told to wait, and is refused once that draft is settled. Finding
  every such case early would mean trying every mix of the drafts.
- **May later drafts prolong a wait?** The spec has no queue, so a draft that's granted while I wait
  can make my change uncertain again. Rule 4 is read as being about the drafts that were open when I
  was told to wait. A promise beyond that would mean holding up changes that are safe.
- **Who may settle a draft?** Only the planner who made it. A planner's name is taken on trust, so
  it prevents slips, and a colleague can use it to drop a forgotten draft. The folder's permissions
  decide who gets in.
- **Can a draft commit on a full or failing disk?** No rule of the plan can stop a commit, but the
  disk can. The draft then keeps its room, and the commit can be tried again.
- **Will planners work from several machines?** They're taken to share one. On NFS or SMB, a lock on
  a folder may keep out only that machine's commands, so two machines could grant the same room, or
  lose a commit. The alternative is to lock a file as well, which needs a real share to try it on.
- **May a suspended command hold up commits?** One that's stopped, as by Ctrl-Z, in the moment when
  it has its turn at the folder holds up every other change until it goes on or is ended. Taking its
  turn away would let it save a stale plan later. `status` and `cargo` take no turn.
- **Should a session outlive a move of the folder to another disk?** A copy has none of the
  sessions' locks, so their drafts are dropped there, as after a power cut. Their planners learn of
  it when they type `commit`.
- **Should an edit to plan.json be noticed?** One that keeps the rules, such as a lighter container
  or an older backup, is believed. A checksum would catch a slip, but would also stop repairs by
  hand.

## Rules that must always hold
1. Every leg stays within its weight and balance limits, whichever open drafts are committed and
   whichever are dropped.
2. Room that an uncommitted removal would free is never lent to another draft.
3. A granted draft can always commit, and the commit makes just the change that was granted.
4. I'm refused outright only if no mix of the open drafts would let my change through. If I'm told
   to wait, I get a definite answer once the drafts that were named are settled.
5. No container is aboard twice, or is removed twice, or is in two open drafts.
6. A grant or a commit that I was told of is never lost or half made, whatever other planners do at
   the same moment, and even if the program is killed or the power fails.

## Other rules
- A total that's exactly at its limit is within it. Nothing is rounded: a number with too many
  places is an error.
- A draft may use the room that it frees itself. Two drafts never share room, even if one planner
  made both, and a draft can't be amended.
- A container is in at most one open draft, so a second change that names it has to wait.
- A wait names every draft that would move a total that's in doubt, however little. Closing only
  some of them may be enough.
- Waiting reserves nothing, and there's no queue, so a later change may get the room first.
- `--wait` limits the wait for drafts. A command that may change the plan waits for its turn at the
  folder for as long as that takes.
- A `draft` that's killed, or whose disk fails, may have been granted without saying so. `status`
  shows it.
- A session whose input ends drops its draft, and exits with 1. One that can't save a commit or a
  drop keeps its draft, and asks again.
- A session whose locks can't be tested, such as when the file `sessions` can't be read, counts as
  running. Its draft keeps its room until it's dropped by its number.
- If the voyage is started again, or a backup from before a session's grant is restored, the session
  fails when it's told to commit or drop, and leaves the other drafts alone. `commit NUMBER` and
  `drop NUMBER` always mean the plan that's in the folder now.
- A change that's still waiting, or still being read, when the voyage is started again fails, even
  if the new voyage is just like the old one. So does a waiting `hold` whose folder is replaced by a
  copy.
- The limits can't be changed once a voyage has started, and its first cargo has to be within them.
- Names are compared exactly, including their case. A second call at a port, or a second journey by
  one container, needs a name of its own.
- A container can't be added under a name that has an invisible character, or any space but a plain
  one. Letters that only look alike, such as Latin and Cyrillic A, still make different names.
- A container weighs more than 0 and at most 1,000,000 t, and is at most 10,000 m from the reference
  point each way.
- In a CSV file, blank rows, unknown columns, spaces around a cell and the case of headings are
  ignored. But a space outside a cell's quotes is an error, since a stray quote could otherwise
  swallow the rows after it.
