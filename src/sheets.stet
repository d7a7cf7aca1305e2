// The CSV files that planners supply: a voyage's limits, lists of cargo, and changes.
import csv
import unicode
import ./cargo { Amount, Container, Limit, Measure, Metres, Name, Tonnes }
import ./plan { Change, Draft }

// The message gives the line that's at fault, if there's one.
pub data BadSheet { message: Text }

fn bad_row(row: csv.Reader, problem: Str) -> BadSheet {
  BadSheet { message: "{problem}, on line {row.line}" }
}

fn read_row<T: csv.Csv + Owned>(row: csv.Reader) -> T {
  row.decode<T>(csv.RecordOptions { trim_cells: true }) catch e {
    fail BadSheet { message: e.text() }
  }
}

// Like `reader.next`, but fails if a cell has a line break, since two stray quotes could make one
// cell of the rows between them. The first such cell begins on the line where its row does.
fn next_row_without_line_break(edit reader: csv.Reader) -> Bool {
  problem = "a quoted cell has a line break in it"
  has_row = reader.next() catch e {
    if e.line > reader.line { fail bad_row(reader, problem) }
    fail e
  }

  if has_row and reader.row.any(cell => cell.has('\n') or cell.has('\r')) {
    fail bad_row(reader, problem)
  }

  has_row
}

// A copy of a sheet in which the blank rows and the unknown headings are empty, since the reader
// would otherwise apply its rules to them. The other headings are in lower case, and each row stays
// on its line.
type TidySheet { columns: [Text], writer: csv.Writer, text: Text = "", next_line: Int = 1 }

fn TidySheet.new(columns: [Text]) -> TidySheet {
  TidySheet { columns, writer: csv.Writer.for_programs(',', line_ending: :lf) }
}

fn TidySheet.add(edit self, reader: csv.Reader) {
  if reader.row.all(cell => cell.is_blank()) { return }
  if @text.is_empty() {
    headings = reader.row.map(cell => cell.trim().lower_ascii())
    @writer.write_row(headings.map(heading => if @columns.has(heading) { heading } else { "" }))
  } else {
    @writer.write_row(reader.row)
  }

  @text.add("\n".repeat(reader.line - @next_line) + @writer.take_text())
  @next_line = reader.line + 1
}

// The whole sheet is checked for line breaks and stray quotes before any row is handled.
fn for_each_row(text: Str, columns: [Text], handle: fn(csv.Reader) fails BadSheet) {
  {
    var original = csv.reader(text, ','), tidy = TidySheet(columns)
    while next_row_without_line_break(edit original) { tidy.add(original) }

    // Asking for the first column keeps an empty or mistaken file from passing for a sheet with no
    // rows.
    var reader = csv.named_reader(tidy.text, ',')
    if not reader.names.has(columns[0]) {
      fail BadSheet { message: "the first line has to name the columns, including {columns[0]}" }
    }

    while reader.next() { handle(reader) }
  } catch csv.ParseError(e) {
    fail BadSheet { message: "{e}" }
  }
}

pub data Voyage { ports: List<Name> = [], limits: List<Limit> = [] }

data LegRow {
  from: Name,
  to: Name,
  min_weight: Amount,
  max_weight: Amount,
  min_trim: Amount,
  max_trim: Amount,
  min_list: Amount,
  max_list: Amount,
}

LegRow is csv.Csv

fn LegRow.bounds(self, measure: Measure) -> (Amount, Amount) {
  match measure {
    :weight => (@min_weight, @max_weight)
    :trim => (@min_trim, @max_trim)
    :list => (@min_list, @max_list)
  }
}

// A mistake is reported at `row`, which the leg was read from.
fn Voyage.add_leg(edit self, leg: LegRow, row: csv.Reader) {
  if @ports.is_empty() { @ports.push(leg.from) }
  last = @ports.size - 1
  if leg.from != @ports[last] {
    fail bad_row(row, "a leg has to start where the last one ended, at {@ports[last]}")
  }

  if @ports.has(leg.to) {
    fail bad_row(row, "the second call at {leg.to} needs a name of its own")
  }

  @ports.push(leg.to)
  for measure in Measure.all {
    (min, max) = leg.bounds(measure)
    if min > max {
      fail bad_row(row, "min_{measure.name} is above max_{measure.name}")
    }

    @limits.push(Limit { leg: last, measure, min, max })
  }
}

pub fn read_voyage(text: Str) -> Voyage {
  var voyage = Voyage {}
  for_each_row(text, csv.column_names<LegRow>(), row => voyage.add_leg(read_row<LegRow>(row), row))
  if voyage.ports.is_empty() { fail BadSheet { message: "it has no legs" } }
  voyage
}

// Reads new limits for the voyage that calls at these ports. Each leg is compared with the voyage's
// before it's added, or one that's missing or out of order would pass for some other mistake.
pub fn read_limits(text: Str, ports: [Name]) -> List<Limit> {
  differ = "the legs differ from those of the voyage, which runs {ports.join(" to ")}"
  var voyage = Voyage {}, legs = 0
  for_each_row(text, csv.column_names<LegRow>(), row => {
    leg = read_row<LegRow>(row)
    if legs + 1 >= ports.size or leg.from != ports[legs] or leg.to != ports[legs + 1] {
      fail bad_row(row, differ)
    }

    voyage.add_leg(leg, row)
    legs += 1
  })

  if voyage.ports != ports { fail BadSheet { message: differ } }
  voyage.limits
}

data ContainerRow {
  container: Name,
  from: Name,
  to: Name,
  weight: Tonnes,
  forward: Metres,
  starboard: Metres,
}

ContainerRow is csv.Csv

const stowage_columns: List<Text> = ["from", "to", "weight", "forward", "starboard"]

// One of these would let a container aboard again, under a name that looks the same. A Name may
// have them, so that a plan which already does can still be read, and the container removed.
fn is_hidden(c: Char) -> Bool {
  (c.is_space() and c != ' ') or unicode.is_default_ignorable(c)
}

fn read_container(row: csv.Reader, ports: [Name]) -> Container {
  ContainerRow { container, from, to, weight, forward, starboard } = read_row<ContainerRow>(row)
  if container.chars.first_where(c => is_hidden(c)) is some(c) {
    code = Int(c).hex(4).upper_ascii()
    fail bad_row(row, "the container's name has a hidden character, U+{code}")
  }

  load_port = ports.find(from) else fail bad_row(row, "the voyage doesn't call at {from}")
  discharge_port = ports.find(to) else fail bad_row(row, "the voyage doesn't call at {to}")
  if discharge_port <= load_port { fail bad_row(row, "{to} doesn't come after {from}") }
  Container { id: container, load_port, discharge_port, weight, forward, starboard }
}

pub fn read_cargo(text: Str, ports: [Name]) -> List<Container> {
  var containers = List<Container>()
  for_each_row(
    text,
    csv.column_names<ContainerRow>(),
    row => containers.push(read_container(row, ports)),
  )
  containers
}

fn by_name(containers: [Container]) -> List<Container> {
  containers.sorted_by(container => container.id[..])
}

fn cells_of(container: Container, ports: [Name]) -> List<Text> {
  [
    container.id,
    ports[container.load_port],
    ports[container.discharge_port],
    container.weight.text().without_trailing_zeros(),
    container.forward.text().without_trailing_zeros(),
    container.starboard.text().without_trailing_zeros(),
  ]
}

pub fn write_cargo(containers: [Container], ports: [Name]) -> Text {
  var sheet = csv.Writer.for_programs(',', line_ending: :lf)
  sheet.write_header<ContainerRow>()
  for container in by_name(containers) { sheet.write_row(cells_of(container, ports)) }
  sheet.take_text()
}

type Action = add | remove
data ActionRow { action: Action, container: Name }
ActionRow is csv.Csv

pub fn read_change(text: Str, ports: [Name]) -> Change {
  var change = Change {}, seen = Set<(Action, Name)>()
  for_each_row(text, csv.column_names<ActionRow>() + stowage_columns, row => {
    ActionRow { action, container } = read_row<ActionRow>(row)
    if seen.has((action, container)) {
      fail bad_row(row, "an earlier line also says to {action.name} {container}")
    }

    seen.add((action, container))
    match action {
      :add => change.adds.push(read_container(row, ports))
      :remove => {
        // Ignoring these cells would remove the whole of a journey that was meant to be shortened.
        if stowage_columns.any(column => row.get(column) is some(cell) and not cell.is_blank()) {
          fail bad_row(row, "a removal takes only the container's name")
        }

        change.removes.add(container)
      }
    }
  })

  if seen.is_empty() {
    fail BadSheet { message: "it doesn't add or remove anything" }
  }

  change
}

// Writes the change that this draft would make, in the form that `read_change` reads.
pub fn write_change(draft: Draft, ports: [Name]) -> Text {
  var sheet = csv.Writer.for_programs(',', line_ending: :lf)
  sheet.write_row(csv.column_names<ActionRow>() + stowage_columns)
  for container in by_name(draft.removes) {
    sheet.write_row(["remove", container.id, "", "", "", "", ""])
  }

  for container in by_name(draft.adds) { sheet.write_row(["add"] + cells_of(container, ports)) }
  sheet.take_text()
}
