// Compares the plan with a model that's written from the spec's words. The model keeps no ranges.
// It makes every mix of the open drafts, and weighs what's then aboard.
import random
import ./cargo { Amount, Container, Limit, Measure, Metres, Name, Tonnes }
import ./plan { Answer, Blocker, Change, Forecast, Obstacle, Outcome, Plan, Range }

const ids: List<Name> = ["A", "B", "C", "D", "E", "F", "G", "H", "I", "J"]
const legs = 2
const most_drafts = 5

// A total of whole tonnes or tonne-metres, and the range that it has to stay in.
data Gauge { leg: Size, measure: Measure, min: Int, max: Int }
data Open { number: Int, change: Change }

data Model {
  gauges: List<Gauge>,
  aboard: List<Container> = [],
  open: List<Open> = [],
  granted: Int = 0,
}

fn weigh(aboard: [Container], gauge: Gauge) -> Int {
  on_leg = aboard.filter(it => it.load_port <= gauge.leg and gauge.leg + 1 <= it.discharge_port)
  on_leg.sum(container => {
    arm = match gauge.measure {
      :weight => 1
      :trim => container.forward.to_int(:down)
      :list => container.starboard.to_int(:down)
    }

    container.weight.to_int(:down) * arm
  })
}

fn allows(gauge: Gauge, aboard: [Container]) -> Bool {
  gauge.min <= weigh(aboard, gauge) <= gauge.max
}

fn has_id(aboard: [Container], id: Str) -> Bool { aboard.any(container => container.id == id) }
fn by_id(aboard: [Container]) -> List<Container> { aboard.sorted_by(container => container.id[..]) }
fn names(change: Change, id: Name) -> Bool { change.removes.has(id) or has_id(change.adds, id) }

fn changed(aboard: [Container], change: Change) -> List<Container> {
  aboard.filter(container => not change.removes.has(container.id)) + change.adds
}

// Says whether the change would remove this container while it's ashore, or leave it aboard twice.
fn mishandles(aboard: [Container], change: Change, id: Name) -> Bool {
  (change.removes.has(id) and not has_id(aboard, id))
    or changed(aboard, change).count(container => container.id == id) > 1
}

fn Model.accepts(self, aboard: [Container], change: Change) -> Bool {
  not ids.any(id => mishandles(aboard, change, id))
    and @gauges.all(gauge => allows(gauge, changed(aboard, change)))
}

// Returns what each mix leaves aboard. Bit n of a mix's position says whether draft n commits.
fn Model.mixes(self) -> List<List<Container>> {
  var mixes: List<List<Container>> = [@aboard]
  for draft in @open {
    expect mixes.all(aboard => @accepts(aboard, draft.change))
    mixes = mixes + mixes.map(aboard => changed(aboard, draft.change))
  }

  mixes
}

// Says whether there's one thing wrong with the change in every mix.
fn Model.is_hopeless(self, change: Change) -> Bool {
  mixes = @mixes()
  ids.any(id => mixes.all(aboard => mishandles(aboard, change, id))) or @gauges.any(gauge => {
    totals = mixes.map(aboard => weigh(changed(aboard, change), gauge))
    totals.all(total => total > gauge.max) or totals.all(total => total < gauge.min)
  })
}

// Returns the drafts that share a container with the change, or shift a total that might not fit.
fn Model.awaited(self, change: Change) -> List<Int> {
  results = @mixes().map(aboard => changed(aboard, change))
  in_doubt = @gauges.filter(gauge => results.any(aboard => not allows(gauge, aboard)))
  var numbers = List<Int>()
  for at, draft in @open {
    shares = ids.any(id => names(change, id) and names(draft.change, id))
    shifts = in_doubt.any(gauge => weigh(results[0], gauge) != weigh(results[1 << at], gauge))
    if shares or shifts { numbers.push(draft.number) }
  }

  numbers
}

fn random_container(edit rng: random.Rng) -> Container {
  load_port = rng.below(legs)
  Container {
    id: ids[rng.below(ids.size)],
    load_port,
    discharge_port: load_port + 1 + rng.below(legs - load_port),
    weight: Tonnes.units((1 + rng.below(4)) * 1000),
    forward: Metres.units((rng.below(5) - 2) * 100),
    starboard: Metres.units((rng.below(3) - 1) * 100),
  }
}

fn random_change(edit rng: random.Rng) -> Change {
  var change = Change {}
  for _ in 0..=rng.below(2) {
    container = random_container(edit rng)
    kind = rng.below(5)  // Three in five add a container, one removes it, and one moves it.
    if kind >= 3 { change.removes.add(container.id) }
    if kind != 3 { change.adds.push(container) }
  }

  change
}

fn random_gauges(edit rng: random.Rng) -> List<Gauge> {
  var gauges = List<Gauge>()
  for leg in 0..legs {
    for measure in Measure.all {
      gauges.push(Gauge { leg, measure, min: -rng.below(12), max: 4 + rng.below(12) })
    }
  }

  gauges
}

fn limit_of(gauge: Gauge) -> Limit {
  (min, max) = (Amount.units(gauge.min * 100_000), Amount.units(gauge.max * 100_000))
  Limit { leg: gauge.leg, measure: gauge.measure, min, max }
}

fn random_outcome(edit rng: random.Rng) -> Outcome {
  if rng.below(3) == 0 { :dropped } else { :committed }
}

// Returns the lowest and highest total, for each gauge that one of these cargoes would break.
fn misfits_among(results: [List<Container>], gauges: [Gauge]) -> List<Forecast> {
  gauges.filter(gauge => results.any(aboard => not allows(gauge, aboard))).map(gauge => {
    totals = results.map(aboard => weigh(aboard, gauge) * 100_000).sorted()
    Forecast {
      limit: limit_of(gauge),
      range: Range { low: totals[0], high: totals[totals.size - 1] },
    }
  })
}

fn Model.misfits(self, change: Change) -> List<Forecast> {
  misfits_among(@mixes().map(aboard => changed(aboard, change)), @gauges)
}

fn Model.always_meets(self, change: Change, obstacle: Obstacle) -> Bool {
  match obstacle {
    :not_aboard(id) => change.removes.has(id) and not @mixes().any(aboard => has_id(aboard, id))
    :already_aboard(id) =>
      @mixes().all(aboard => changed(aboard, change).count(it => it.id == id) > 1)
    :outside_limit(forecast) => {
      Forecast { limit, range } = forecast
      @misfits(change).has(forecast)
        and (range.low > limit.max.units or range.high < limit.min.units)
    }
  }
}

fn check_answer(model: Model, change: Change, answer: Answer) {
  mixes = model.mixes()
  match answer {
    :granted(_) => {
      expect mixes.all(aboard => model.accepts(aboard, change))
      expect model.awaited(change).is_empty()
    }
    :refused(obstacles) => {
      expect not obstacles.is_empty()
      expect obstacles.all(obstacle => model.always_meets(change, obstacle))
      expect not mixes.any(aboard => model.accepts(aboard, change))
      expect model.is_hopeless(change)
    }
    :wait(doubts, blockers) => {
      expect doubts == model.misfits(change)
      expect not model.is_hopeless(change)
      expect not blockers.is_empty()
      expect blockers.map(blocker => blocker.number) == model.awaited(change)
    }
  }
}

fn position_in(plan: Plan, number: Int) -> Int {
  plan.drafts.find_where(draft => draft.number == number) else panic("it's still open")
}

// Returns the plan as it might be once the drafts that a wait named are settled.
fn after_wait(take plan: Plan, blockers: [Blocker], edit rng: random.Rng) -> Plan {
  for blocker in blockers {
    plan.settle(position_in(plan, blocker.number), random_outcome(edit rng))
  }

  plan
}

fn check_proposal(edit plan: Plan, edit model: Model, edit rng: random.Rng) {
  change = random_change(edit rng)
  answer = plan.propose("ann", change)
  check_answer(model, change, answer)
  if answer is :granted(number) {
    model.granted += 1
    expect number == model.granted
    model.open.push(Open { number, change })
  } else if answer is :wait(_, blockers) {
    var later = after_wait(plan, blockers, edit rng)
    expect later.propose("ann", change) is not :wait(_, _)
  }
}

// An amendment is judged as a new change would be if that one draft weren't open.
fn check_amendment(edit plan: Plan, edit model: Model, edit rng: random.Rng) {
  at = rng.below(model.open.size)
  number = model.open[at].number
  var change = random_change(edit rng)
  if rng.below(2) == 0 { change.removes.add_all(model.open[at].change.removes) }
  if rng.below(2) == 0 { change.adds.extend(model.open[at].change.adds) }

  answer = plan.amend(at, change)
  others = model.open.filter(draft => draft.number != number)
  check_answer(Model { ..model, open: others }, change, answer)
  if answer is :granted(amended) {
    expect amended == number
    model.open[at].change = change
  } else if answer is :wait(_, blockers) {
    var later = after_wait(plan, blockers, edit rng)
    expect later.amend(position_in(later, number), change) is not :wait(_, _)
  }
}

// A few limits change, often to just where some mix would leave a total, or to just short of it.
fn check_revision(edit plan: Plan, edit model: Model, edit rng: random.Rng) {
  mixes = model.mixes()
  var gauges = random_gauges(edit rng)
  for at, gauge in model.gauges {
    near = weigh(mixes[rng.below(mixes.size)], gauge) + rng.below(3) - 1
    match rng.below(8) {
      0 => gauges[at] = Gauge { ..gauge, min: min(near, gauge.max) }
      1 => gauges[at] = Gauge { ..gauge, max: max(near, gauge.min) }
      2 | 3 => {}
      else => gauges[at] = gauge
    }
  }

  // The open drafts might not pass under the new limits, so the mixes come from the old ones.
  misfits = misfits_among(mixes, gauges)
  expect plan.revise(gauges.map(limit_of)) == misfits
  if misfits.is_empty() { model.gauges = gauges }
  expect plan.limits == model.gauges.map(limit_of)
}

test "the plan agrees with a model that tries every mix" (seed: u64) {
  var rng = random.new(seed)
  var model = Model { gauges: random_gauges(edit rng) }
  var plan = Plan.new(model.gauges.map(limit_of), [])
  for _ in 0..60 {
    if model.open.size == most_drafts or (not model.open.is_empty() and rng.below(5) == 0) {
      draft = model.open.remove(rng.below(model.open.size))
      outcome = random_outcome(edit rng)
      plan.settle(position_in(plan, draft.number), outcome)
      if outcome is :committed { model.aboard = changed(model.aboard, draft.change) }
    } else if not model.open.is_empty() and rng.below(3) == 0 {
      check_amendment(edit plan, edit model, edit rng)
    } else {
      check_proposal(edit plan, edit model, edit rng)
    }

    if rng.below(6) == 0 { check_revision(edit plan, edit model, edit rng) }

    expect plan.drafts.map(draft => draft.number) == model.open.map(draft => draft.number)
    expect by_id(plan.aboard()) == by_id(model.aboard)
    expect model.mixes().all(aboard => model.gauges.all(gauge => allows(gauge, aboard)))
  }
}
