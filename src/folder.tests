import ./cargo { Amount }
import ./plan { Change }

// A plan that couldn't be read back would keep its granted drafts from committing.
test "a book reads back as it was saved" (
  voyage: VoyageId,
  planner: Name,
  containers: List<Container>,
  session: sessions.SessionId,
) {
  widest = Limit {
    leg: 0,
    measure: :trim,
    min: Amount.units(Int.min_value()),
    max: Amount.units(Int.max_value()),
  }

  var book = Book.new(voyage, ["Oslo", "Brest"], Plan.new([widest], []))
  for at, container in containers {
    change = Change { adds: [Container { ..container, load_port: 0, discharge_port: 1 }] }
    answer = book.propose(planner, change, book, if at % 3 == 0 { session } else { none })
    if at % 4 == 1 and answer is :granted(number) {
      _ = book.amend(book.open_draft(number), change, book)
    }

    if at % 2 == 0 and answer is :granted(number) { book.close(number, planner, :committed) }
  }

  if book.plan.settled.first() is some(container)
      and book.propose(planner, Change { removes: Set.of([container.id]) }, book, none)
        is :granted(number) {
    book.close(number, planner, :committed)
  }

  expect decode(encode(book).bytes) == book
}

test "a plan that was saved before voyages had ids and outcomes had sessions is still read" {
  book = decode(
    `{"ports":["Oslo","Brest"],"limits":[],"settled":[],"drafts":[],"granted":1,"holds":[],`
      + `"closed":[{"number":1,"planner":"ann","outcome":"dropped"}]}`
  )

  expect book.closed == [Closed { number: 1, planner: "ann", outcome: :dropped, session: none }]
}

// A session that was started before an upgrade has to read the plan to commit.
test "a draft that was never amended is saved as earlier builds saved it" {
  saved = `{"voyage":7,"ports":["Oslo","Brest"],"limits":[],"settled":[],"drafts":[{"number":1,`
    + `"planner":"ann","removes":[],"adds":[]}],"granted":1,"holds":[],"closed":[]}`
  expect encode(decode(saved)) == saved
}

test "a draft's amendments are counted under the key that earlier builds gave them" {
  saved = `{"voyage":7,"ports":["Oslo","Brest"],"limits":[],"settled":[],"drafts":[{"number":1,`
    + `"planner":"ann","removes":[],"adds":[],"revision":2}],"granted":1,"holds":[],"closed":[]}`
  expect decode(saved).open_draft(1).times_amended == 2
  expect encode(decode(saved)) == saved
}
