// Keeps a move, which removes a container and adds it again, from undoing a colleague's commit. A
// move repeats the figures in `seen`, the book as its command first read it. So each commit records
// the containers that it supersedes, and a move is checked against that record before it's judged.
part of book

// Says whether this draft would take the container off, or give it other figures.
spec fn supersedes(draft: Draft, id: Name) -> Bool {
  any removed in draft.removes { removed.id == id and not draft.adds.has(removed) }
}

fn record_commit(edit superseded_by: Map<Name, Int>, draft: Draft) {
  claim every id: Name {
    superseded_by.get(id)
      == if supersedes(draft, id) { some(draft.number) } else { (old superseded_by).get(id) }
  }

  kept = Set.of(draft.adds)
  for removed in draft.removes {
    if not kept.has(removed) { superseded_by[removed.id] = draft.number }
  }
}

// Says whether this container was aboard in `seen` with just these figures, and has stayed so.
spec fn Book.is_as_seen(self, container: Container, seen: Book) -> Bool {
  seen.plan.aboard().has(container)
    and @superseded_by.get(container.id) == seen.superseded_by.get(container.id)
}

spec fn moves(change: Change, id: Name) -> Bool {
  change.removes.has(id) and any added in change.adds { added.id == id }
}

pub spec fn Book.has_outdated_move(self, change: Change, seen: Book) -> Bool {
  any container in @plan.aboard() {
    moves(change, container.id) and not @is_as_seen(container, seen)
  }
}

spec fn replaces_only_what_was_seen(draft: Draft, seen: Book) -> Bool {
  every removed in draft.removes {
    if draft.adds.any(added => added.id == removed.id) { times_aboard(seen.plan, removed) > 0 }
  }
}

// Fails if the change moves a container that's no longer as it was in `seen`.
fn Book.check_moves(self, change: Change, seen: Book) {
  claim fails == @has_outdated_move(change, seen)
  claim every container: Container {
    if succeeds and times_aboard(@plan, container) > 0 and moves(change, container.id) {
      times_aboard(seen.plan, container) > 0
    }
  }

  moved = change.removes.intersection(Set.of(change.adds.map(container => container.id)))
  if moved.is_empty() { return }

  known = Set.of(seen.plan.aboard().filter(container => moved.has(container.id)))
  outdated = @plan.aboard().filter(container => {
    moved.has(container.id)
      and (not known.has(container)
        or @superseded_by.get(container.id) != seen.superseded_by.get(container.id))
  })

  if not outdated.is_empty() {
    fail DraftError.outdated(outdated.map(container => container.id))
  }
}
