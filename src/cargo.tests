const crate = Container {
  id: "A",
  load_port: 1,
  discharge_port: 3,
  weight: 2.5,
  forward: -10.25,
  starboard: 0.01,
}

fn limit_on(leg: Size, measure: Measure) -> Limit { Limit { leg, measure, min: 0, max: 0 } }

test "a container counts from the port where it's loaded until the one where it's discharged" {
  loads = List.filled_by(4, leg => Amount.units(crate.load(limit_on(leg, :weight))))
  expect loads == [0, 2.5, 2.5, 0]
}

test "a moment is the weight times the distance, with nothing rounded" {
  expect Amount.units(crate.load(limit_on(1, :trim))) == -25.625
  expect Amount.units(crate.load(limit_on(1, :list))) == 0.025
}

test "a total can be larger than an Int" {
  heaviest = Container { ..crate, weight: 1_000_000, forward: 10_000 }
  expect "{total(List.filled(10_000, heaviest), limit_on(1, :trim))}" == "10000000000000000000"
}

test "a name is one plain line" {
  expect Name.of("Le Havre") is not none
  expect Name.of(each("", " A", "A ", "A\nB", "A\u{1b}[2J")) is none
}
