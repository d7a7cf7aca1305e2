import ./cargo { Amount, Metres, Tonnes }

// One leg, which takes up to 100 t, with up to 500 t·m of trim either way.
const weight_limit = Limit { leg: 0, measure: :weight, min: 0, max: 100 }
const trim_limit = Limit { leg: 0, measure: :trim, min: -500, max: 500 }

fn crate(id: Name, weight: Tonnes, forward: Metres = 0) -> Container {
  Container { id, load_port: 0, discharge_port: 1, weight, forward, starboard: 0 }
}

fn between(low: Amount, high: Amount) -> Range { Range { low: low.units, high: high.units } }

// A is settled, ann would swap B for the lighter C, and bob would add D.
fn busy_plan() -> Plan {
  drafts = [
    Draft { number: 1, planner: "ann", removes: [crate("B", 30)], adds: [crate("C", 20, 10)] },
    Draft { number: 2, planner: "bob", removes: [], adds: [crate("D", 25, -4)] },
  ]

  Plan.new([weight_limit, trim_limit], [crate("A", 40)], drafts, granted: 2)
}

test "a range covers the best and the worst mix" {
  expect busy_plan().range(weight_limit) == between(60, 95)
  expect busy_plan().range(trim_limit) == between(-100, 200)
  expect busy_plan().aboard().map(container => container.id) == ["A", "B"]
}

test "settling a draft narrows the range" {
  var plan = busy_plan()
  plan.settle(0, :committed)
  expect plan.range(weight_limit) == between(60, 85)
  plan.settle(0, :dropped)
  expect plan.range(weight_limit) == between(60, 60)
  expect plan.aboard().map(container => container.id) == ["A", "C"]
}

test "a plan can't start outside a limit" {
  expect Plan.new([weight_limit], [crate("A", 100.001)], []) fails Unsound.outside_limit(
    weight_limit,
    between(100.001, 100.001),
  )
}

test "a plan can't start with a number that would be used twice" {
  plan = busy_plan()
  expect Plan.new([], [], plan.drafts, granted: 1) fails Unsound.misnumbered
  expect Plan.new([], [], plan.drafts + plan.drafts, granted: 2) fails Unsound.misnumbered
}

test "a plan can't start with a container in two places" {
  plan = busy_plan()
  expect Plan.new([], [crate("A", 1), crate("A", 2)]) fails Unsound.repeated("A")
  id: Name = each("B", "C")
  expect Plan.new([], [crate(id, 1)], plan.drafts, granted: 2) fails Unsound.repeated(id)
}

fn adding(container: Container) -> Change { Change { adds: [container] } }
fn removing(id: Name) -> Change { Change { removes: Set.of([id]) } }

fn answer_to(change: Change) -> Answer {
  var plan = busy_plan()
  plan.propose("cy", change)
}

fn awaited(change: Change) -> List<Int> {
  :wait(_, blockers) = answer_to(change) else panic("it wasn't told to wait")
  blockers.map(blocker => blocker.number)
}

test "a change that just fits the worst mix is granted" {
  expect answer_to(adding(crate("E", 5))) == :granted(3)
  expect awaited(adding(crate("E", 5.001))) == [1, 2]
}

test "a change that just misses the best mix is refused" {
  expect awaited(adding(crate("E", 40))) == [1, 2]
  forecast = Forecast { limit: weight_limit, range: between(100.001, 135.001) }
  expect answer_to(adding(crate("E", 40.001))) == :refused([:outside_limit(forecast)])
}

test "room from a removal is free only once that's committed" {
  var plan = Plan.new([weight_limit], [crate("A", 100)])
  expect plan.propose("ann", removing("A")) == :granted(1)
  expect plan.propose(each("ann", "bob"), adding(crate("B", 0.001))) is :wait(_, _)
  plan.settle(0, :committed)
  expect plan.propose("bob", adding(crate("B", 100))) == :granted(2)
}

test "a draft may use the room that it frees itself, even to move a container" {
  var plan = Plan.new([weight_limit], [crate("A", 100)])
  expect plan.propose("ann", Change { ..removing("A"), adds: [crate(each("A", "B"), 100, 3)] })
    == :granted(1)
}

test "a removal that would upset the balance is refused" {
  var plan = Plan.new([trim_limit], [crate("fore", 50, 20), crate("aft", 50, -20)])
  expect plan.propose("ann", removing(each("fore", "aft"))) is :refused([:outside_limit(_)])
}

test "a container in an open draft has to be waited for" {
  expect awaited(removing(each("B", "C"))) == [1]
  expect awaited(adding(crate("D", 1))) == [2]
}

test "a container has to be aboard to be removed, and ashore to be added" {
  expect answer_to(removing("Z")) == :refused([:not_aboard("Z")])
  expect answer_to(adding(crate("A", 1))) == :refused([:already_aboard("A")])
  expect answer_to(Change { adds: [crate("E", 1), crate("E", 2)] })
    == :refused([:already_aboard("E")])
}

test "an amendment may use its draft's room and containers, and keeps its place" {
  var plan = busy_plan()
  expect plan.amend(0, Change { ..removing("B"), adds: [crate("C", 35)] }) == :granted(1)
  expect plan.drafts == [
    Draft { ..busy_plan().drafts[0], adds: [crate("C", 35)], times_amended: 1 },
    busy_plan().drafts[1],
  ]

  expect plan.propose("cy", removing("A")) == :granted(3)
}

test "an old removal counts only if it's listed again" {
  var plan = busy_plan()
  expect plan.amend(0, adding(crate("C", 30.001))) is :refused([:outside_limit(_)])
  expect plan.amend(0, adding(crate("B", 1))) == :refused([:already_aboard("B")])
  expect plan.amend(0, removing("C")) == :refused([:not_aboard("C")])
  expect plan == busy_plan()

  expect plan.amend(0, adding(crate("C", 5))) == :granted(1)
  plan.settle(0, :committed)
  expect plan.aboard().map(container => container.id) == ["A", "B", "C"]
}

test "an amendment waits for other drafts, and never for its own" {
  var plan = busy_plan()
  expect plan.amend(1, adding(crate("D", 30.001))) is :wait(_, [Blocker { number: 1, .. }])
  expect plan.amend(1, removing("B")) is :wait(_, [Blocker { number: 1, .. }])
  expect plan == busy_plan()
}

test "what an amended draft no longer needs is free at once" {
  var plan = busy_plan()
  expect plan.amend(0, adding(crate("E", 1))) == :granted(1)
  expect plan.amend(1, adding(crate("D", 1))) == :granted(2)
  expect plan.propose("cy", Change { ..removing("B"), adds: [crate("C", 58)] }) == :granted(3)
}

test "room from a removal that an amendment adds isn't lent" {
  var plan = busy_plan()
  expect plan.amend(1, removing("A")) == :granted(2)
  expect plan.propose("cy", adding(crate("E", 30.001))) is :wait(_, _)
}

fn weight_between(min: Amount, max: Amount) -> Limit { Limit { ..weight_limit, min, max } }

test "limits that just fit every mix are revised, and judge the next change" {
  var plan = busy_plan()
  expect plan.revise([weight_between(60, 95), trim_limit]) == []
  expect plan.drafts == busy_plan().drafts and plan.aboard() == busy_plan().aboard()
  expect plan.propose("cy", adding(crate("E", 0.001))) is :wait(_, _)

  expect plan.revise([weight_between(0, 200), trim_limit]) == []
  expect plan.propose("cy", adding(crate("E", 105))) == :granted(3)
}

test "limits are refused whole if any mix would break one, even if the committed 70 t fits" {
  limit = each(weight_between(60.001, 100), weight_between(0, 94.999), weight_between(0, 59))
  var plan = busy_plan()
  expect plan.revise([limit, Limit { ..trim_limit, max: 900 }])
    == [Forecast { limit, range: between(60, 95) }]
  expect plan == busy_plan()
}

test "new limits can count on a removal only once that's committed" {
  var plan = Plan.new([weight_limit], [crate("A", 100)])
  expect plan.propose("ann", removing("A")) == :granted(1)
  expect plan.revise([weight_between(0, 0)]).size == 1
  plan.settle(0, :committed)
  expect plan.revise([weight_between(0, 0)]) == []
}
