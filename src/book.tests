const crate = Container {
  id: "A",
  load_port: 0,
  discharge_port: 1,
  weight: 1,
  forward: 0,
  starboard: 0,
}

test "only its planner closes a draft, in just one way, and any other close changes nothing" {
  (outcome, other): (Outcome, Outcome) = each((:committed, :dropped), (:dropped, :committed))
  var book = Book.new(7, ["Oslo", "Brest"], Plan.new([], [crate]))
  expect book.propose("ann", Change { removes: Set.of(["A"]) }, book, session: 9) == :granted(1)

  while_open = copy book
  expect book.close(1, "bob", outcome) fails DraftError.belongs_to(1, "ann")
  expect book.close(2, "ann", outcome) fails DraftError.unknown(2)
  expect book == while_open

  book.close(1, "ann", outcome)
  once_closed = copy book
  expect book.close(1, "ann", outcome) succeeds
  expect book.close(1, "ann", other) fails DraftError.already(1, outcome)
  expect book.close(1, "bob", each(outcome, other)) fails DraftError.belongs_to(1, "ann")
  expect book == once_closed
}
