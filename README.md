# Margins for Unfinished Load Plans

`margins` lets several ship planners hold draft cargo changes for one voyage at the same time. It
grants a draft only if every leg stays within its weight and balance limits whichever drafts are
later committed or dropped. Otherwise it refuses the change, or names the drafts to wait for.

There's no server. Planners share a folder, and take turns at it through the kernel's file locks.
They all have to run `margins` on one machine. On NFS or SMB, two machines could grant the same room,
or lose a commit.

## Try it

Build it on Linux with `stet build`, and then:

```console
$ cp tmp/main tmp/margins && PATH=$PWD/tmp:$PATH && cp -r example tmp/ && cd tmp/example
$ margins voyage init limits.csv cargo.csv
Started a voyage of 2 legs, with 3 containers.
$ margins voyage draft less-paper.csv --as ann
Granted as draft 1.
$ margins voyage draft more-fish.csv --as bob
Wait for draft 1.
  the weight from Oslo to Brest would be 84.5 to 112.5 t, and has to be 0 to 100 t
  draft 1 (ann) would change the weight from Oslo to Brest by -28 t
$ margins voyage commit 1 --as ann
Draft 1 is committed.
$ margins voyage draft more-fish.csv --as bob
Granted as draft 2.
$ margins voyage status
Leg             Total       Committed  With drafts       Limits        Margin
Oslo to Brest   weight (t)         60   60 to 84.5     0 to 100  -60 to +15.5
Oslo to Brest   trim (t·m)        195    -1 to 195  -500 to 500  -499 to +305
Oslo to Brest   list (t·m)        -30  -30 to -0.6    -50 to 50  -20 to +50.6
Brest to Cadiz  weight (t)         30   30 to 54.5      0 to 80  -30 to +25.5
Brest to Cadiz  trim (t·m)         75   -121 to 75  -500 to 500  -379 to +425
Brest to Cadiz  list (t·m)          0    0 to 29.4    -50 to 50  -50 to +20.6

Draft 2 (bob)
  add FISH1, 24.5 t, Oslo to Cadiz
$ margins voyage show 2 | sed s/24.5/23.5/ | margins voyage amend 2 - --as bob
Draft 2 is amended.
$ sed s/,100,/,80,/ limits.csv | margins voyage limits -
Refused.
  the weight from Oslo to Brest would be 60 to 83.5 t, and has to be 0 to 80 t
$ sed s/,100,/,90,/ limits.csv | margins voyage limits -
The limits are revised.
```

"With drafts" runs from the lowest total that the open drafts could produce to the highest, and
"Margin" is how far a new change may move that total without having to wait.

## Commands

Each is `margins FOLDER COMMAND`. The planner is `--as NAME`, or else `$USER`.

| Command | What it does |
|-|-|
| `init LIMITS [CARGO]` | Starts a voyage, with any cargo that it already has. |
| `limits LIMITS` | Replaces the voyage's limits, and needs no planner. LIMITS may be `-`, and has to have just the voyage's legs, in their order. It's refused unless the cargo fits whichever open drafts are committed, so a draft that's in the way has to be settled or amended first. Drafts and sessions carry on, and waiting commands are judged again at once. |
| `draft CHANGE` | Asks for room for a change, which may be `-` for standard input. A granted draft stays open until it's committed or dropped, even across a restart. |
| `hold CHANGE` | The same, as a session that then waits for you to type `commit` or `drop`. If the session ends first, even by `kill -9` or a power cut, the draft is dropped. Until then, you can type `amend FILE`, where the rest of the line is the file's name, or amend the draft from another terminal. If the plan is damaged or missing for a while, the session says so, keeps its draft and asks again. |
| `amend NUMBER CHANGE` | Replaces your open draft's whole change, which may be `-`. It's judged as if that draft weren't open, so an old removal counts only if it's listed again. What the draft no longer needs is free at once. Unless it's granted, the draft keeps its old change and its room. |
| `commit NUMBER`, `drop NUMBER` | Closes your draft. It's safe to repeat either. |
| `show NUMBER` | Prints anyone's open draft as a change that can be edited and given again: its removals and then its additions, each sorted by name. |
| `status` | Shows the margins and the open drafts. |
| `cargo` | Prints the committed cargo, in the form that `init` reads. |

With `--wait 10m`, `draft`, `hold` and `amend` ask again each time the folder changes, for up to that
long. An amendment fails if its draft is closed, or is amended by another command, in the meantime.

A change that both removes and adds a container is a *move*. It fails, with exit code 1 and nothing
changed, if that container has been committed with other ports, weight or position, or has come
aboard, since the command first read the plan. Check the container, and ask again. A command that
begins after a correction can't know of it, so a move that was written earlier and is run later does
overwrite it. Take a move's figures from a fresh `cargo`.

The exit code is 0 for granted or done, 3 for refused, 4 for wait, 2 for a mistake in the command
line or a CSV file, and 1 for any other failure.

Planners with separate accounts all need to be able to write the folder and its files, such as
through a shared group, `chmod g+ws` and `umask 002`.

## Files

They're CSV, and [example/](example) has one of each. No cell may have a line break in it, even in a
column that's ignored, since a note of two lines can't be told from ditto marks (`"`) that hide a
row. The command exits with 2, and gives the line on which that cell begins. Quoted commas and
doubled quotes are fine.

- **Limits** have a row for each leg, in sailing order: `from`, `to`, and `min_` and `max_` columns
  for `weight` (tonnes), `trim` and `list` (tonne-metres).
- **Cargo** has `container`, `from`, `to`, `weight` (tonnes, to 3 places), `forward` and `starboard`
  (metres, to 2 places, and negative for aft and port). A container adds its weight times `forward`
  to the trim, and its weight times `starboard` to the list, on each leg that it's aboard.
- **A change** has the same columns and an `action`, which is `add` or `remove`. A removal gives only
  the container's name. To move a container, remove it and add it in the same change.

## Known limits

- A command whose answer can't be written, as on a full disk, may make its change and exit with 101.
- A commit that reports a disk error may have been made, in a session or outside one.
- A CSV file that's cut short in its last number is believed, as is a plan.json that has lost a
  leg's limits.
- A few characters that show as nothing, such as U+2800, are taken in a name.
- A session's `commit` makes the old change after a failed `amend`, or after a backup from before
  the amendment is restored.
- `--wait` fails if the kernel has no file watches left.
- The earliest builds call any plan that this one has saved damaged. Later ones do so once it has
  committed a removal or a move, or, if they lack `amend`, while an amended draft is open. Their
  folders still open in this build, so end the old sessions, and upgrade everyone at once.

## What's proved

These hold for every plan that the program works on, including one read back from the folder. A
*mix* is one way for the open drafts to end, with each of them committed or dropped. The proofs take
the limits as they're given, so it's only tested that every leg gets its limits from your file. They
tell containers apart by their exact names, so `PAPER1` and `paper1` are two containers.

- **Limits.** For any mix, the cargo is within every limit, and has no container twice. Some mix
  reaches each lowest and highest total, so no room is kept for nothing.
- **Loads.** A container counts on just the legs between its two ports. There it adds exactly its
  weight, its weight times `forward` and its weight times `starboard`, with nothing rounded.
- **Grants.** Granting a draft never makes room for another, whatever it would remove. It adds just
  the draft that was asked for, under a new number, and leaves the other drafts and the committed
  cargo alone. A refusal or a wait changes nothing.
- **Answers.** Unless it fails as a move that's out of date, a change is granted if every mix would
  let it through and no open draft has one of its containers, and only then. It's refused only if no
  mix would let it through.
- **Moves.** A change or an amendment is granted only if each container that it moves is aboard with
  just the figures that its command first read. It's out of date, and fails and changes nothing,
  just when one that's aboard has other figures, wasn't aboard then, or has a different commit on
  record as the last to change it or take it off. A commit puts itself on record for just those
  containers. That the command keeps its first reading of the plan, and that the record catches a
  container that has come back as it was, are only tested.
- **Waits.** A wait names at least one draft, and just those that have one of the change's
  containers or move a total that's in doubt. Once they're closed, either way and in any order, the
  change is granted, is refused or fails as out of date, provided that no draft, amendment or
  revision of the limits has been granted meanwhile. That an amendment's wait ends in this way is only tested.
- **Amendments.** An amendment gets the answer that a new draft would get if that one draft had been
  dropped. A grant gives the draft just the new change, and keeps its number, its planner, its place
  and its session. It uses up no number, leaves the other drafts and the committed cargo alone, and
  gives others no more room than a drop would. Any other answer changes nothing.
- **Older requests.** An amendment fails if its draft has been closed or amended since the command
  read that draft, even by an amendment that left the change the same. That the command reads the
  draft first, before your change, is only tested.
- **Revisions.** New limits are taken if every mix fits them, and only then. They replace all of
  the old ones, and the committed cargo, the drafts, their numbers and their sessions stay as they
  were. A refusal changes nothing, and gives just the totals that some mix would break, in the new
  limits' order, each with its lowest and highest value.
- **Commits.** The plan never turns down a planner's commit or drop of their own open draft. A
  commit puts aboard just the containers that the draft adds, and takes off just those that it
  removes. A drop leaves the cargo alone, and neither touches another draft. The list that `cargo`
  prints from is what would be aboard if every open draft were dropped.
- **Records.** Every draft is either open or has one recorded outcome. Repeating that outcome
  succeeds and changes nothing, and asking for the other one fails. A session is only ever tied to
  an open draft. When ended sessions are cleared away, no other draft goes, and the cargo stays as
  it is.
- **Replaced plans.** A change, an amendment or a revision fails if, when its turn at the folder
  begins, the voyage there isn't the one that its file was read against. A session amends, commits
  or drops only a draft that's then on record as its own.
- **Saving.** The text that's saved reads back as the same voyage. `draft`, `hold`, `amend`,
  `commit`, `drop` and `limits` take an exclusive lock before they read the plan to change it, and
  report success only after a save or a flush to disk has succeeded. That the save has your change
  in it, and that the lock is kept until then, are only tested.
- **One folder.** A turn opens one folder for writing, and writes nothing by the folder's name, so
  it can't save into another that has taken that name. That it reads the plan and tests the sessions
  in that same folder is only tested.

The proofs are about calls that finish. Closing a draft in memory is also proved never to crash, but
nothing is proved about running out of memory or time. They stop at the calls to the operating
system.

## What's only tested

- **Input and output.** That's reading the CSV files and the command line, passing the right
  change, voyage and session to the proved code, and all that's printed, including exit codes. The
  rows that are counted are compared with a file's lines, whatever quotes its notes have. The
  reasons for a refusal and the totals that are in doubt are compared with a model that tries every
  mix.
- **Who amends.** That's refusing to amend a colleague's draft.
- **Sessions.** That's keeping one going after an amendment that fails, or while its plan or its
  folder is damaged or missing.
- **The folder.** That covers `init` and its giving each voyage a new id, locking the folder until
  the save is done, saving whatever has changed, telling whether a session is running, and waking a
  planner who waits. It also covers `status`, `cargo` and `show` holding nobody up, and what they
  see during a change. These run on a simulated machine with races, kills, power cuts, a failing
  disk, a deleted lock file and a replaced plan, where generated runs of commands are compared with
  what the planners were told. The folder is also moved, deleted or relinked at each file operation
  of each command that takes a turn. The built program is run with 40 planners at once, a killed
  session, a deleted lock file, a copied folder, a folder that's replaced during a turn, ten
  amendments of one draft at once, and revisions that race with grants and commits.
- **Size.** A voyage of 30 legs and 100,000 containers took under a second for each command.

Separate accounts and network file systems haven't been tried.

## What's checked as it runs

- A saved plan is checked against its limits, its ports and its record of drafts each time that it's
  read, and a damaged one is reported. That check is proved to pass just the plans that keep those
  rules, so it can't notice an edit that keeps them.
- A change or a revision is checked against the voyage's id and ports before it's judged, and a
  session checks that a draft is its own before it amends or closes it. If the plan was replaced
  before the command's turn began, the command fails.
- A save compares plan.json with what was read, and fails if it has changed. A copy or a restore
  takes no turn, so one that comes just after that check is overwritten. To be safe, run it under
  `flock FOLDER`.
- A move's containers are compared with the command's first reading each time that it's judged.
- An amendment's draft is compared with the one that it began with each time that it's judged.
