// Containers, a vessel's limits, and how much a container counts toward each limit.
import json { Json }

// The name of a container, a port or a planner.
pub type Name = Text
  where is_name(it), "can't be empty, start or end with a space, or contain a control character"

fn is_name(text: Str) -> Bool {
  not text.is_empty() and text.trim() == text and not text.chars.any(c => c.is_unsafe_to_print())
}

// These ranges are far beyond any ship. They keep every total exact.
pub type Tonnes = Decimal(3) where 0 < it <= 1_000_000, "must be above 0 and at most 1000000"
pub type Metres = Decimal(2) where -10_000 <= it <= 10_000, "must be from -10000 to 10000"

// Tonnes or tonne-metres, with enough places for any Tonnes times any Metres.
pub type Amount = Decimal(5)

// The sum of many Amounts, in their units.
pub type Total = i128

// Ports are numbered from 0 in the order of the voyage, and leg n runs from port n to port n + 1.
pub data Container {
  id: Name,
  load_port: Size,
  discharge_port: Size,
  weight: Tonnes,
  forward: Metres,    // This is negative aft of the point that the limits are measured from.
  starboard: Metres,  // This is negative on the port side.
} where load_port < discharge_port

pub table Measure | unit: Str {
  weight          | "t"
  trim            | "t·m"
  list            | "t·m"
}

// The range that one measure has to stay in on one leg, including its ends.
pub data Limit { leg: Size, measure: Measure, min: Amount, max: Amount }

pub Container is Json
pub Limit is Json

// A container is carried between two ports if it's loaded by the first, and stays until the second.
spec fn is_carried(container: Container, from: Int, to: Int) -> Bool {
  container.load_port <= from and to <= container.discharge_port
}

// What each tonne of a container counts for.
spec fn arm(container: Container, measure: Measure) -> Metres {
  match measure {
    :weight => 1
    :trim => container.forward
    :list => container.starboard
  }
}

// Says that the Amount with these units is exactly weight times arm, whatever places each type has.
spec fn is_product(units: Int, weight: Tonnes, arm: Metres) -> Bool {
  units * Tonnes(1).units * Metres(1).units == weight.units * arm.units * Amount(1).units
}

// Returns what this container adds to the total that the limit is for, in an Amount's units.
pub fn Container.load(self, limit: Limit) -> Int {
  claim never panics
  claim result.abs() <= 1_000_000_000_000_000
  claim if is_carried(self, from: limit.leg, to: limit.leg + 1) {
    is_product(result, @weight, arm(self, limit.measure))
  } else {
    result == 0
  }

  if not (@load_port <= limit.leg < @discharge_port) { return 0 }
  match limit.measure {
    :weight => @weight.units * 100
    :trim => @weight.units * @forward.units
    :list => @weight.units * @starboard.units
  }
}

pub spec fn load_of(containers: [Container], limit: Limit) -> Int {
  containers.sum(container => container.load(limit))
}

pub fn total(containers: [Container], limit: Limit) -> Total {
  claim result == load_of(containers, limit)

  containers.sum(container => Total(container.load(limit)))
}

// No tonne goes missing or is counted twice when a container changes hands at a port on its way.
pub proof fn a_journey_weighs_the_same_in_two_parts(whole: Container, port: Size, limit: Limit) {
  require whole.load_port < port < whole.discharge_port

  claim whole.load(limit)
    == Container { ..whole, discharge_port: port }.load(limit)
      + Container { ..whole, load_port: port }.load(limit)
}

// Adding a container never makes a leg lighter, or tips the vessel away from where it stands.
pub proof fn a_container_weighs_down_its_own_side(container: Container, limit: Limit) {
  require container.load_port <= limit.leg < container.discharge_port

  claim if limit.measure is :weight { container.load(limit) > 0 }
  claim if limit.measure is :trim {
    container.load(limit).sign() == container.forward.units.sign()
  }

  claim if limit.measure is :list {
    container.load(limit).sign() == container.starboard.units.sign()
  }
}
