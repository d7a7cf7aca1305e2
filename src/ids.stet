// Keeps each container in one place: among the settled ones, or in a single draft.
part of plan

spec fn copies(containers: [Container], id: Name) -> Int {
  containers.count(container => container.id == id)
}

// A draft that moves a container has it in both of its lists, but only one of them ends up aboard.
spec fn most_copies(settled: [Container], drafts: [Draft], id: Name) -> Int {
  copies(settled, id) + drafts.sum(draft => max(copies(draft.removes, id), copies(draft.adds, id)))
}

spec fn fewest_copies(settled: [Container], drafts: [Draft], id: Name) -> Int {
  copies(settled, id) + drafts.sum(draft => min(copies(draft.removes, id), copies(draft.adds, id)))
}

spec fn has_no_repeats(settled: [Container], drafts: [Draft]) -> Bool {
  every id: Name { most_copies(settled, drafts, id) <= 1 }
}

fn ids_of(containers: [Container]) -> Set<Name> {
  claim every id: Name { result.has(id) == (copies(containers, id) > 0) }

  Set.of(containers.map(container => container.id))
}

fn distinct_ids(containers: [Container]) -> Set<Name> {
  claim if fails {
    any id: Name { copies(containers, id) > 1 }
  }

  claim if succeeds {
    every id: Name {
      copies(containers, id) == if result.has(id) { 1 } else { 0 }
    }
  }

  var ids = Set<Name>()
  for at, container in containers {
    invariant every id: Name {
      copies(containers[..at], id) == if ids.has(id) { 1 } else { 0 }
    }

    if ids.has(container.id) {
      prove copies(containers, container.id) > 1
      fail Unsound.repeated(container.id)
    }

    ids.add(container.id)
  }

  ids
}

fn check_for_repeats(settled: [Container], drafts: [Draft]) {
  claim succeeds == has_no_repeats(settled, drafts)

  prove every id: Name { copies(settled, id) <= most_copies(settled, drafts, id) }
  var seen = distinct_ids(settled)
  for at, draft in drafts {
    invariant every id: Name {
      most_copies(settled, drafts[..at], id) == if seen.has(id) { 1 } else { 0 }
    }

    prove every id: Name {
      most_copies(settled, drafts[..at], id)
          + max(copies(draft.removes, id), copies(draft.adds, id))
        <= most_copies(settled, drafts, id)
    }

    ids = distinct_ids(draft.removes).union(distinct_ids(draft.adds))
    if ids.keys().first_where(id => seen.has(id)) is some(id) {
      prove most_copies(settled, drafts, id) > 1
      fail Unsound.repeated(id)
    }

    seen.add_all(ids)
  }
}
