// The words and tables that planners see.
import unicode
import ./book { Book }
import ./cargo { Container, Limit, Name, Total, total }
import ./plan { Answer, Blocker, Forecast, Obstacle, Range, Unsound }

// A Total may be too large for an Amount, so this places the decimal point itself.
fn decimal(units: Total) -> Text {
  digits = "{if units < 0 { -units } else { units }}".pad_start(6, '0')
  point = digits.size - 5
  sign = if units < 0 { "-" } else { "" }
  "{sign}{digits[..point]}.{digits[point..]}".without_trailing_zeros()
}

expect [0, 1, -50_000, 12_345_000, 10_000_000].map(units => decimal(units))
  == ["0", "0.00001", "-0.5", "123.45", "100"]

fn signed(units: Total) -> Text {
  if units > 0 { "+{decimal(units)}" } else { decimal(units) }
}

fn span(range: Range) -> Text {
  if range.low == range.high {
    decimal(range.low)
  } else {
    "{decimal(range.low)} to {decimal(range.high)}"
  }
}

fn allowed(limit: Limit) -> Text { span(Range { low: limit.min.units, high: limit.max.units }) }
fn leg_name(limit: Limit, ports: [Name]) -> Text { "{ports[limit.leg]} to {ports[limit.leg + 1]}" }

fn total_name(limit: Limit, ports: [Name]) -> Text {
  "the {limit.measure.name} from {leg_name(limit, ports)}"
}

fn misfit(limit: Limit, range: Range, ports: [Name]) -> Text {
  unit = limit.measure.unit
  "{total_name(limit, ports)} would be {span(range)} {unit}, and has to be {allowed(limit)} {unit}"
}

pub fn unsound_start(reason: Unsound, ports: [Name]) -> Text {
  match reason {
    :outside_limit(limit, range) => "at the start, {misfit(limit, range, ports)}"
    :repeated(id) => "the cargo has {id} twice"
    :misnumbered => panic("a new voyage has no drafts")
  }
}

fn margins_table(book: Book) -> Text {
  aboard = book.plan.aboard()
  var rows: List<List<Text>> = [["Leg", "Total", "Committed", "With drafts", "Limits", "Margin"]]
  for limit in book.plan.limits {
    range = book.plan.range(limit)
    rows.push([
      leg_name(limit, book.ports),
      "{limit.measure.name} ({limit.measure.unit})",
      decimal(total(aboard, limit)),
      span(range),
      allowed(limit),
      "{signed(limit.min.units - range.low)} to {signed(limit.max.units - range.high)}",
    ])
  }

  unicode.format_table(rows, [:left, :left, :right, :right, :right, :right])
}

fn container_line(action: Str, container: Container, ports: [Name]) -> Text {
  weight = container.weight.text().without_trailing_zeros()
  journey = "{ports[container.load_port]} to {ports[container.discharge_port]}"
  "  {action} {container.id}, {weight} t, {journey}\n"
}

pub fn status(book: Book) -> Text {
  var text = margins_table(book)
  if book.plan.drafts.is_empty() { text.add("\nNo drafts are open.\n") }
  for draft in book.plan.drafts {
    is_held = book.holds.any(hold => hold.number == draft.number)
    note = if is_held { ", held by a running session" } else { "" }
    text.add("\nDraft {draft.number} ({draft.planner}){note}\n")
    for container in draft.removes { text.add(container_line("remove", container, book.ports)) }
    for container in draft.adds { text.add(container_line("add", container, book.ports)) }
  }

  text
}

fn obstacle_text(obstacle: Obstacle, ports: [Name]) -> Text {
  match obstacle {
    :not_aboard(id) => "{id} isn't aboard"
    :already_aboard(id) => "{id} is already aboard"
    :outside_limit(forecast) => misfit(forecast.limit, forecast.range, ports)
  }
}

fn blocker_lines(blocker: Blocker, ports: [Name]) -> List<Text> {
  draft = "draft {blocker.number} ({blocker.planner})"
  blocker.in_common.map(id => "{draft} also has {id}") + blocker.shifts.map(((limit, shift)) => {
    "{draft} would change {total_name(limit, ports)} by {signed(shift)} {limit.measure.unit}"
  })
}

fn with_reasons(verdict: Str, reasons: [Text]) -> Text {
  verdict + reasons.map(reason => "\n  {reason}").join("")
}

pub fn answer_text(answer: Answer, ports: [Name]) -> Text {
  match answer {
    :granted(number) => "Granted as draft {number}."
    :refused(obstacles) =>
      with_reasons("Refused.", obstacles.map(obstacle => obstacle_text(obstacle, ports)))
    :wait(doubts, blockers) => {
      noun = if blockers.size == 1 { "draft" } else { "drafts" }
      numbers = blockers.map(blocker => "{blocker.number}").join(", ")
      with_reasons(
        "Wait for {noun} {numbers}.",
        doubts.map(doubt => misfit(doubt.limit, doubt.range, ports))
          + blockers.flat_map(blocker => blocker_lines(blocker, ports)),
      )
    }
  }
}

pub fn amendment_text(answer: Answer, ports: [Name]) -> Text {
  if answer is :granted(number) { "Draft {number} is amended." } else { answer_text(answer, ports) }
}

pub fn revision_text(misfits: [Forecast], ports: [Name]) -> Text {
  if misfits.is_empty() { return "The limits are revised." }
  answer_text(:refused(misfits.map(forecast => Obstacle.outside_limit(forecast))), ports)
}
