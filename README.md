# Margins for Unfinished Load Plans

`margins` is for ship planners who work on the same voyage at the same time. Each planner asks for
room for a *draft*, which is a tentative change to the cargo, and later commits it or drops it.

A draft is granted only if every leg of the voyage stays within its weight and balance limits,
whichever drafts are committed in the end. So a granted draft can always commit. Any other change is
either refused, or told which drafts to wait for.

There's no server. A voyage is a folder on a Linux machine, and its planners take turns at it.

## Try it

Build the program from the top of this project, and go to a copy of the example's files:

```sh
stet build
cp tmp/main tmp/margins && PATH=$PWD/tmp:$PATH
cp -r example tmp/ && cd tmp/example
```

The example's ship has 88 t aboard from Oslo to Brest, where it may carry 100 t. Ann wants to take
off 28 t of paper, and Bob wants to add 24.5 t of fish. Ann might still change her mind, so Bob has
to wait until she commits.

```console
$ margins voyage init limits.csv cargo.csv
Started a voyage of 2 legs, with 3 containers.
$ margins voyage draft less-paper.csv --as ann
Granted as draft 1.
$ margins voyage draft more-fish.csv --as bob
Wait for draft 1.
  the weight from Oslo to Brest would be 84.5 to 112.5 t, and has to be 0 to 100 t
  draft 1 (ann) would change the weight from Oslo to Brest by -28 t
$ margins voyage commit 1 --as ann
Draft 1 is committed.
$ margins voyage draft more-fish.csv --as bob
Granted as draft 2.
$ margins voyage status
Leg             Total       Committed  With drafts       Limits        Margin
Oslo to Brest   weight (t)         60   60 to 84.5     0 to 100  -60 to +15.5
Oslo to Brest   trim (t·m)        195    -1 to 195  -500 to 500  -499 to +305
Oslo to Brest   list (t·m)        -30  -30 to -0.6    -50 to 50  -20 to +50.6
Brest to Cadiz  weight (t)         30   30 to 54.5      0 to 80  -30 to +25.5
Brest to Cadiz  trim (t·m)         75   -121 to 75  -500 to 500  -379 to +425
Brest to Cadiz  list (t·m)          0    0 to 29.4    -50 to 50  -50 to +20.6

Draft 2 (bob)
  add FISH1, 24.5 t, Oslo to Cadiz
```

"With drafts" runs from the lowest total that the open drafts could produce to the highest. "Margin"
is how far a new change may shift that total without having to wait.

Bob can amend his draft without giving up its room. The ship's limits can be revised too, but only
to figures that still leave room for his draft.

```console
$ margins voyage show 2 | sed s/24.5/23.5/ | margins voyage amend 2 - --as bob
Draft 2 is amended.
$ sed s/,100,/,80,/ limits.csv | margins voyage limits -
Refused.
  the weight from Oslo to Brest would be 60 to 83.5 t, and has to be 0 to 80 t
$ sed s/,100,/,90,/ limits.csv | margins voyage limits -
The limits are revised.
$ margins voyage commit 2 --as bob
Draft 2 is committed.
```

## Commands

Each is run as `margins FOLDER COMMAND`. You give your name with `--as NAME`, or else it's `$USER`.

| Command | What it does |
|-|-|
| `init LIMITS [CARGO]` | It starts a voyage, with any cargo that it already has. |
| `draft CHANGE` | It asks for room for a change. A granted draft stays open until it's closed, even across a restart. |
| `hold CHANGE` | It does the same, but the draft lasts only as long as this session. |
| `amend NUMBER CHANGE` | It replaces the whole change in your open draft. |
| `commit NUMBER`, `drop NUMBER` | They close your draft, and are safe to repeat. |
| `limits LIMITS` | It replaces the voyage's limits, and needs no planner's name. |
| `status` | It shows the margins and the open drafts. |
| `show NUMBER` | It prints anyone's open draft as a change, with its removals and then its additions, each sorted by name. |
| `cargo` | It prints the committed cargo, in the form that `init` reads. |

`draft`, `amend` and `limits` read standard input if the file is `-`. With `--wait 10m`, `draft`,
`hold` and `amend` ask again each time the folder changes, for up to that long.

The exit code is 0 for granted or done, 3 for refused, 4 for wait, 2 for a mistake in the command
line or a CSV file, and 1 for any other failure.

### Sessions

Once `hold` is granted, it waits for you to type `commit`, `drop` or `amend FILE`, where the rest of
the line is the file's name. You can also amend the draft from another terminal. If the session ends
before you decide, even by `kill -9` or a power cut, its draft is dropped.

### Amending a draft

An amendment is judged as if your draft weren't open, so an old removal counts only if you list it
again. If it's granted, any room that you no longer need is free at once. Otherwise the draft keeps
its old change and its room.

### Revising the limits

New limits have to have just the voyage's legs, in their order. They're refused unless the cargo
fits them whichever open drafts are committed, and the old limits then stay in force. So a draft
that's in the way has to be closed or amended first. After a revision, drafts and sessions carry on,
and waiting commands are judged again at once.

### Moving a container

A *move* is a change that removes a container and adds it again with new figures. It has to repeat
all of the container's figures, so it could undo a colleague's correction.

Say that Ann's draft corrects STEEL1 from 30 t to 40 t, while Bob waits to move it forward at the
30 t that he saw. When Ann commits, Bob's move is *out of date*. It fails with exit code 1, changes
nothing, and tells him to check STEEL1 and ask again. That happens whenever the container has been
committed with other ports, weight or position, or has come aboard, since his command began.

A command can't know of a correction that was made before it began, and does overwrite it. So take a
move's figures from a fresh `cargo`.

## Files

The files are CSV, and [example/](example) has one of each kind.

- **Limits** have a row for each leg, in sailing order. The columns are `from`, `to`, and a `min_`
  and a `max_` for each of `weight` (tonnes), `trim` and `list` (tonne-metres).
- **Cargo** has `container`, `from`, `to`, `weight` (tonnes, to 3 places), `forward` and `starboard`
  (metres, to 2 places, and negative for aft and port). A container adds its weight times `forward`
  to the trim, and its weight times `starboard` to the list, on each leg that it's aboard.
- **A change** has the same columns and an `action`, which is `add` or `remove`. A removal gives only
  the container's name.

Quoted commas and doubled quotes are fine. But no cell may have a line break in it, even in a column
that's ignored, since a note of two lines can't be told from ditto marks (`"`) that hide a row. The
command gives the line on which that cell begins.

## Sharing the folder

All planners have to run `margins` on one machine. On NFS or SMB, two machines could grant the same
room, or lose a commit. Planners with separate accounts all need to be able to write the folder and
its files, such as through a shared group, `chmod g+ws` and `umask 002`. `status`, `show` and `cargo`
take no turn, so they delay nobody.

The voyage is saved in the folder as plan.json. To restore a backup of it, run the copy under
`flock FOLDER`, so that it takes a turn too. A command fails if it finds that plan.json changed
during its turn, but it overwrites a copy that arrives in the last moment of its save.

## Known limits

- A command whose answer can't be written, as on a full disk, may make its change and exit with 101.
- A commit that reports a disk error may have been made, in a session or outside one.
- A CSV file that's cut short in its last number is believed, as is a plan.json that has lost a
  leg's limits.
- A few characters that show as nothing, such as U+2800, are taken in a name.
- A session's `commit` makes the old change after a failed `amend`, or after a backup from before
  the amendment is restored.
- `--wait` fails if the kernel has no file watches left.
- The earliest builds call any plan that this one has saved damaged. Later ones do so once it has
  committed a removal or a move, or, if they lack `amend`, while an amended draft is open. Their
  folders still open in this build, so end the old sessions, and upgrade everyone at once.

## What's proved

The compiler proves these rules for every plan, including one that's read back from the folder.

**The ship stays within its limits.** However the open drafts end, the cargo is within every limit
and has no container twice. Each container counts exactly, and on just the legs between its ports.
Granting a draft never makes room for another, whatever it would remove, and no room is kept for a
total that couldn't happen.

**A granted draft can always commit.** The plan never turns down your commit or drop of your own
open draft. A commit makes just that draft's change, a drop leaves the cargo alone, and neither
touches another draft. Closing a draft again in the same way changes nothing, and asking for the
other outcome fails. Clearing away the drafts of ended sessions takes no other draft with them.

**You get the right answer.** A change is refused only if it couldn't be made however the open drafts
end. It's granted just when it could be made however they end, no open draft has one of its
containers, and it isn't an out-of-date move. A grant adds just your draft, and any other answer
changes nothing.

**A wait ends.** It names just the drafts that have one of your containers or shift a total that's in
doubt. Once they're closed, you won't be told to wait again, unless another draft, an amendment or
new limits were granted meanwhile. For an amendment's wait, that's only tested.

**Amending is safe.** An amendment gets the answer that a new draft would get if yours had been
dropped, and gives others no more room than that drop would. A grant replaces just the draft's
change, and keeps its number, its place and its session. Any other answer changes nothing. An
amendment fails if the draft was closed or amended after the command read it.

**New limits are safe.** They're taken just when the cargo fits them however the open drafts end, and
they leave the cargo and the drafts as they were. A refusal changes nothing, and gives just the
totals that could break them.

**A move doesn't undo a correction.** It's granted only if each container that it moves still has the
figures that the command read. That it also fails when a container has changed and changed back is
only tested.

**An answer follows its save.** `draft`, `hold`, `amend`, `commit`, `drop` and `limits` lock the
folder before they read the plan to change it, and print their answer only after a save or a flush
to disk has succeeded. Each turn saves only into the one folder that it opened, and a saved voyage
reads back the same.

The proofs are about calls that finish, and they stop at the operating system. They say nothing of
running out of memory or time.

## What's checked as it runs

- A saved plan is checked against its limits, its ports and its record of drafts each time that it's
  read, and a damaged one is reported. The check is proved to pass just the plans that keep those
  rules.
- A change, an amendment or a revision is checked against the voyage in the folder, and a session
  checks that its draft is still its own. It's proved that a command fails if its turn finds a voyage
  with another id, and that a session amends or closes no draft but its own.

## What's only tested

- **Input and output.** Reading the CSV files and the command line is only tested, and so is all
  that's printed, including exit codes and the reasons for refusing a change. So is passing the right
  limits, change and session to the proved code, and that a command reads the plan before its file.
- **Planners and sessions.** Tests show that you can't amend a colleague's draft, that a session's
  end is noticed, and that a session outlasts a failed amendment or a damaged plan.
- **The folder.** Tests cover starting a voyage, and waking a planner who waits. They show that a
  turn reads from the folder that it saves to, keeps its lock until then, and saves your change. They
  also cover what `status`, `show` and `cargo` see during a change.
- **Size.** On a voyage of 30 legs and 100,000 containers, each command took under a second.

Separate accounts and network file systems haven't been tried.

`stet prove --thorough` runs the proofs, and `stet test --thorough --scripts` runs the tests. Those in
[src/scenes/](src/scenes) run the whole program on a simulated machine, with races, kills, power cuts,
failing disks and replaced folders. [src/model.tests](src/model.tests) compares its answers with a
model that tries every way for the drafts to end. The scripts in [test/](test) run the built program,
with up to 40 planners at once.
