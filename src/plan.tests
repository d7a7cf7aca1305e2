import ./cargo { Amount, Metres, Tonnes }

// One leg, which takes up to 100 t, with up to 500 t·m of trim either way.
const weight_limit = Limit { leg: 0, measure: :weight, min: 0, max: 100 }
const trim_limit = Limit { leg: 0, measure: :trim, min: -500, max: 500 }

fn crate(id: Name, weight: Tonnes, forward: Metres = 0) -> Container {
  Container { id, load_port: 0, discharge_port: 1, weight, forward, starboard: 0 }
}

fn between(low: Amount, high: Amount) -> Range { Range { low: low.units, high: high.units } }

// A is settled, ann would swap B for the lighter C, and bob would add D.
fn busy_plan() -> Plan {
  Plan.new(
    [weight_limit, trim_limit],
    [crate("A", 40)],
    [
      Draft { number: 1, planner: "ann", removes: [crate("B", 30)], adds: [crate("C", 20, 10)] },
      Draft { number: 2, planner: "bob", removes: [], adds: [crate("D", 25, -4)] },
    ],
  )
}

test "a range covers the best and the worst mix" {
  expect busy_plan().range(weight_limit) == between(60, 95)
  expect busy_plan().range(trim_limit) == between(-100, 200)
  expect busy_plan().aboard().map(container => container.id) == ["A", "B"]
}

test "settling a draft narrows the range" {
  var plan = busy_plan()
  plan.settle(1, "ann", :committed)
  expect plan.range(weight_limit) == between(60, 85)
  plan.settle(2, "bob", :dropped)
  expect plan.range(weight_limit) == between(60, 60)
  expect plan.aboard().map(container => container.id) == ["A", "C"]
}

test "only its planner settles a draft, and only once" {
  var plan = busy_plan()
  expect plan.settle(1, "bob", :dropped) fails SettleError.belongs_to("ann")
  plan.settle(1, "ann", :dropped)
  expect plan.settle(1, "ann", :committed) fails SettleError.not_open
}

test "a plan can't start outside a limit" {
  expect Plan.new([weight_limit], [crate("A", 100.001)], []) fails Unsound.outside_limit(
    weight_limit,
    between(100.001, 100.001),
  )
}
