import unicode

const ports: List<Name> = ["Oslo", "Le Havre", "Cadiz"]
const legs_header = "from,to,min_weight,max_weight,min_trim,max_trim,min_list,max_list\n"
const change_header = "action,container,from,to,weight,forward,starboard\n"

const crate = Container {
  id: "A",
  load_port: 1,
  discharge_port: 2,
  weight: 2.5,
  forward: -10,
  starboard: 0.25,
}

fn voyage_problem(rows: Str) -> Text {
  _ = read_voyage(legs_header + rows) catch e { return e.message }
  "none"
}

fn change_problem(rows: Str) -> Text {
  _ = read_change(change_header + rows, ports) catch e { return e.message }
  "none"
}

test "each leg gets a limit for each measure" {
  voyage =
    read_voyage(legs_header + "Oslo,Le Havre,1,2,-3,4,-5,6\nLe Havre,Cadiz,7,8,9,10,11,12.5\n")
  expect voyage.ports == ports
  expect voyage.limits == [
    Limit { leg: 0, measure: :weight, min: 1, max: 2 },
    Limit { leg: 0, measure: :trim, min: -3, max: 4 },
    Limit { leg: 0, measure: :list, min: -5, max: 6 },
    Limit { leg: 1, measure: :weight, min: 7, max: 8 },
    Limit { leg: 1, measure: :trim, min: 9, max: 10 },
    Limit { leg: 1, measure: :list, min: 11, max: 12.5 },
  ]
}

test "the legs have to make one voyage" {
  expect voyage_problem("") == "it has no legs"
  expect voyage_problem("A,B,0,1,0,1,0,1\nC,D,0,1,0,1,0,1")
    == "a leg has to start where the last one ended, at B, on line 3"
  expect voyage_problem("A,B,0,1,0,1,0,1\nB,A,0,1,0,1,0,1")
    == "the second call at A needs a name of its own, on line 3"
  expect voyage_problem("A,B,0,1,2,1,0,1") == "min_trim is above max_trim, on line 2"
}

fn limits_problem(rows: Str) -> Text {
  _ = read_limits(legs_header + rows, ports) catch e { return e.message }
  "none"
}

const legs_differ = "the legs differ from those of the voyage, which runs Oslo to Le Havre to Cadiz"

test "new limits have to have just the voyage's legs, in their order" {
  known: List<Text> = ["Oslo,Le Havre", "Le Havre,Cadiz"]
  others: List<Text> = ["Oslo,Cadiz", "Cadiz,Oslo", "Cadiz,Rome", "oslo,Le Havre", "Le Havre,Rome"]
  legs = List.filled_by(each(0..=3), _ => each(known + others))
  rows = legs.map(leg => "{leg},1,2,-3,4,-5,6\n").join("")
  if legs == known {
    expect read_limits(legs_header + rows, ports) == read_voyage(legs_header + rows).limits
  } else {
    expect limits_problem(rows).starts_with(legs_differ)
  }
}

test "a leg that differs is reported with its line" {
  expect limits_problem("Oslo,Le Havre,0,1,0,1,0,1\nLe Havre,Rome,0,1,0,1,0,1")
    == "{legs_differ}, on line 3"
}

test "any other mistake in new limits is reported as it is for a new voyage" {
  rows = "Oslo,Le Havre,0,1,0,1,0,1\n" + each(
    "Le Havre,Cadiz,0,1,2,1,0,1",
    "Le Havre,Cadiz,0,1.000001,0,1,0,1",
    "Le Havre,Cadiz,0,lots,0,1,0,1",
    "Le Havre,Cadiz,0,1",
    "Le Havre,,0,1,0,1,0,1",
    "\"Le Havre,Cadiz,0,1,0,1,0,1",
  )

  expect limits_problem(rows) == voyage_problem(rows) and limits_problem(rows) != "none"
}

test "a change is read as a spreadsheet saves it" {
  text = "\u{feff}Action, Container,From,To,Weight,Forward,Starboard,Note\r\n"
    + "add, A ,Le Havre,Cadiz,2.5,-10,0.25,fragile\r\n,,,,,,,\r\nremove,A,,,,,,late\r\n"
  expect read_change(text, ports) == Change { removes: Set.of(["A"]), adds: [crate] }
  expect read_change("action,container\nremove,B", ports) == Change { removes: Set.of(["B"]) }
}

test "blank rows and unknown columns are ignored, as NOTES.md says" {
  text = each(
    ",\naction,container\nremove,B\n",
    "action,container\nremove,B\n  \n",
    "action,container,note,note\nremove,B,late,wet\n",
  )

  expect read_change(text, ports) == Change { removes: Set.of(["B"]) }
}

type Clutter = blank_row(at: u8, commas: u8, has_space: Bool) | column(at: u8, Remark)

table Remark | cell: Str {
  empty      | ""
  note       | "note"
  loud       | " NOTE"
  quoted     | `"wet, ""late"""`
}

// Returns the rows as a sheet, with blank rows and unknown columns put in among them.
fn cluttered(rows: [Text], clutter: [Clutter]) -> Text {
  var cells = rows.map(row => row.split(',').map(cell => copy cell))
  for item in clutter {
    :column(at, remark) = item else continue
    for edit row in cells { row.insert(Int(at) % (row.size + 1), remark.cell) }
  }

  var lines = cells.map(row => row.join(","))
  for item in clutter {
    :blank_row(at, commas, has_space) = item else continue
    blank = ",".repeat(Int(commas) % 12) + if has_space { " " } else { "" }
    lines.insert(Int(at) % (lines.size + 1), blank)
  }

  lines.join("\n")
}

test "no blank row or unknown column changes what a sheet says" (clutter: List<Clutter>) {
  legs: List<Text> = [legs_header.trim(), "Oslo,Le Havre,1,2,-3,4,-5,6"]
  expect read_voyage(cluttered(legs, clutter)) == read_voyage(legs.join("\n"))
  expect read_limits(cluttered(legs, clutter), ports[..2]) == read_voyage(legs.join("\n")).limits

  rows: List<Text> = [change_header.trim(), "add,A,Le Havre,Cadiz,2.5,-10,0.25"]
  expect read_cargo(cluttered(rows, clutter), ports) == [crate]
  expect read_change(cluttered(rows + ["remove,B,,,,,"], clutter), ports)
    == Change { removes: Set.of(["B"]), adds: [crate] }
}

test "what's ignored hides no mistake, and still counts toward its line" {
  text = ",,\naction,container,\"long, note\"\n \nremove,A,\"wet\"\r\n\nremove,A,\n"
  expect read_change(text, ports) fails BadSheet {
    message: "an earlier line also says to remove A, on line 6",
  }

  expect read_change("action,container,Container\nremove,A,B", ports) fails BadSheet {
    message: "two columns have the same name, on line 1",
  }
}

// What a planner might type in a column that's ignored. A stray quote may pair up with a later one.
table Note    | cell: Str       | is_closed: Bool {
  blank       | ""              | true
  word        | "reefer"        | true
  comma       | `"wet, late"`   | true
  doubled     | `""""`          | true
  ditto       | `"`             | false
  opening     | `"wet`          | false
  two_lines   | "\"wet\nlate\"" | false
  only_breaks | "\"\r\n\""      | false
  lone_return | "\"wet\rlate\"" | false
}

type Sheet = voyage | limits | cargo | change

// Returns how many legs or containers were counted.
fn rows_counted(sheet: Sheet, text: Str) -> Int {
  match sheet {
    :voyage => read_voyage(text).ports.size - 1
    :limits => read_limits(text, ports).size / Measure.all.size
    :cargo => read_cargo(text, ports).size
    :change => read_change(text, ports).adds.size
  }
}

test "every row of a sheet is counted, or the line where a cell runs on is reported" (
  sheet: Sheet,
  notes: [Note; 4],
  note_column: u8,
  blank_row: u8,
  has_returns: Bool,
) {
  var rows: List<Text> = if sheet is :voyage | :limits {
    [legs_header.trim(), "Oslo,Le Havre,0,1,0,1,0,1", "Le Havre,Cadiz,0,1,0,1,0,1"]
  } else {
    [change_header.trim(), "add,A,Oslo,Cadiz,6,0,0", "add,B,Oslo,Cadiz,50,0,0"]
  }

  rows.insert(Int(blank_row) % 4, ",,,,,,,")

  // An empty line comes before each row, so that rows and lines aren't numbered alike.
  line_end = if has_returns { "\r\n" } else { "\n" }
  var text = ""
  for at, row in rows {
    var cells = row.split(',').map(cell => copy cell)
    is_blank = row.starts_with(",")
    note = if is_blank and notes[at].is_closed { Note.blank } else { notes[at] }
    cells.insert(Int(note_column) % 8, note.cell)
    text.add(line_end + cells.join(",") + line_end)
  }

  first_open = notes.find_where(note => not note.is_closed)
  counted = rows_counted(sheet, text) catch e {
    expect first_open is some(at) and e.message.contains(", on line {2 * at + 2}")
    return
  }

  expect counted == 2 and first_open is none
}

test "a mistake in a change is reported with its line" {
  expect change_problem("") == "it doesn't add or remove anything"
  expect change_problem("add,A,Oslo,Rome,1,0,0") == "the voyage doesn't call at Rome, on line 2"
  expect change_problem("add,A,Cadiz,Oslo,1,0,0") == "Oslo doesn't come after Cadiz, on line 2"
  expect change_problem("add,A,Oslo,Oslo,1,0,0") == "Oslo doesn't come after Oslo, on line 2"
  expect change_problem("remove,A,Oslo,,,,")
    == "a removal takes only the container's name, on line 2"
  expect change_problem("remove,A,,,,,\nremove,A,,,,,")
    == "an earlier line also says to remove A, on line 3"
  expect change_problem("move,A,,,,,")
    == "action: must be one of the allowed values (add, remove), on line 2"
  expect change_problem("remove,A")
    == "a row has a different number of cells than the header, on line 2"
}

test "a weight is never rounded, missing or negative" {
  expect change_problem("add,A,Oslo,Cadiz,{each("0", "-1", "1000000.001")},0,0")
    == "weight: must be above 0 and at most 1000000, on line 2"
  expect change_problem("add,A,Oslo,Cadiz,{each("", "1.0001", "heavy")},0,0")
    .starts_with("weight: ")
}

test "a container's name that looks like another's is the same name, or is reported" {
  for code in u32(0)..=0x10ffff {
    c = Char.of(code) else continue
    if not (c.is_space() or unicode.is_default_ignorable(c)) { continue }
    for name in ["{c}A 1", "A{c}1", "A 1{c}"] {
      sheet = change_header + "add,\"{name}\",Le Havre,Cadiz,2.5,-10,0.25"
      added = read_change(sheet, ports).adds catch _ { List<Container>() }
      loaded = read_cargo(sheet, ports) catch _ { List<Container>() }
      for container in added + loaded { expect container.id == "A 1" }
    }
  }
}

test "a hidden character is named, and doesn't stop a removal" {
  expect change_problem("add,A\u{a0},Oslo,Cadiz,1,0,0")
    == "the container's name has a hidden character, U+00A0, on line 2"
  expect change_problem("remove,A\u{a0},,,,,") == "none"
}

test "an empty file isn't an empty list of cargo" {
  expect read_cargo("", ports) fails BadSheet {
    message: "the first line has to name the columns, including container",
  }
}

test "cargo reads back as it was written" (
  name: Name,
  weight: Tonnes,
  forward: Metres,
  starboard: Metres,
) {
  id = name + each("", "\u{200b}")
  container = Container { ..crate, id, weight, forward, starboard }
  sheet = write_cargo([container], ports)
  if id.chars.any(c => (c.is_space() and c != ' ') or unicode.is_default_ignorable(c)) {
    expect read_cargo(sheet, ports) fails BadSheet { .. }
  } else {
    expect read_cargo(sheet, ports) == [container]
  }
}

test "a draft is written with its removals first, and each group in order" {
  (a, b, c) = (crate, Container { ..crate, id: "B, \"2\"" }, Container { ..crate, id: "C" })
  expect write_change(Draft { number: 1, planner: "ann", removes: [c, b], adds: [b, a] }, ports)
    == change_header + """
      remove,"B, ""2""\",,,,,
      remove,C,,,,,
      add,A,Le Havre,Cadiz,2.5,-10,0.25
      add,"B, ""2""\",Le Havre,Cadiz,2.5,-10,0.25

      """
}

test "a draft reads back as the change that it was granted for" (
  removed: Name,
  name: Name,
  weight: Tonnes,
  forward: Metres,
  starboard: Metres,
) {
  added = name + each("", "\u{200b}")
  adds = [Container { ..crate, id: added, weight, forward, starboard }]
  draft = Draft { number: 1, planner: "ann", removes: [Container { ..crate, id: removed }], adds }
  sheet = write_change(draft, ports)
  if added.chars.any(c => (c.is_space() and c != ' ') or unicode.is_default_ignorable(c)) {
    expect read_change(sheet, ports) fails BadSheet { .. }
  } else {
    expect read_change(sheet, ports) == Change { removes: Set.of([removed]), adds }
  }
}

test "a damaged change is read or reported, without a panic" (position: u16, new_byte: u8?) {
  var input = copy (change_header + "add,A,Oslo,Cadiz,2.5,-10,0.25\nremove,\"B\",,,,,\n").bytes
  at = Int(position) % input.size
  if new_byte is some(byte) { input[at] = byte } else { input.truncate(at) }
  _ = read_change(input.utf8_lossy(), ports) catch _ { return }
}
