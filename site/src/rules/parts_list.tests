import sim
import unicode

fn summary(text: Str) -> List<Text> {
  list = parse(text) catch problem { return [problem.message] }
  list.map(
    (
      number,
      it,
    ) => "{number}|{it.description}|{it.quantity}|{it.kits.map((kit, _) => "{kit}").join("+")}"
  )
}

test "columns are found by name, in CSV or in pasted cells" {
  expect summary("Part number,Description,Quantity\r\nhx-1,\"Bolt, long\",12\r\n")
    == ["HX-1|Bolt, long|12|"]
  expect summary("\u{feff}QTY\tSold only in kit\t Part \n3\tk-1\tA\n\t\t\n") == ["A||3|K-1"]
  expect summary("Part,Qty") == []
}

test "a repeated heading is only refused if its column would be read" {
  expect summary("Notes,Part number,Notes,Number,Number,Qty\nx,A,y,1,2,3") == ["A||3|"]
  expect summary("Part,Qty,Qty\nA,1,2") == [
    "“Qty” and “Qty” could each be the “Quantity” column. Keep one, and rename or remove the rest.",
  ]
}

test "a description may have an inch mark" {
  expect summary("Part\tName\tQty\nA\tBolt 5/8\" long\t2") == [`A|Bolt 5/8" long|2|`]
}

test "a part's lines add up, and it's only sold in a kit if any of them says so" {
  expect summary("Part,Name,Qty,Kit\nA,,2,\nK,Kit,1,K\nA,Pin,3,K\na,Peg,4,K")
    == ["A|Pin|9|K", "K|Kit|1|"]
}

test "a line's quantity counts for the kit that it names, and for no other" {
  list = parse("Part,Qty,Kit\nA,1,K\nA,2,L\nA,4,\nA,8,k\nA,16,No\nA,32,A\nB,64,K")
  expect list["A"].kits.map((kit, count) => "{count} in {kit}") == ["9 in K", "2 in L"]
}

test "a bad quantity is refused with its line" {
  typed = each("", "-1", "1.5", "six")
  expect summary("Part,Qty\nA,1\nB,{typed}") == ["Line 3: “{typed}” isn't a whole quantity."]
}

test "a damaged list is refused, with the reason" {
  expect summary("") == ["The first line needs a column called “Part number”."]
  expect summary("Part,Name\nA,Pin") == ["The first line needs a column called “Quantity”."]
  expect summary("Part,Qty,Kit\nA,1,K 2") == ["Line 2: “K 2” isn't a part number."]
  expect summary("Part,Qty\nA,1\nB")[0].starts_with("Line 3: ")
  expect summary("Part,Qty\nA,1\nB,1,000")[0].starts_with("Line 3: ")
}

test "no text makes the reader panic" (rest: Text) { _ = summary("Part,Qty,Kit\n{rest}") }

// The headings as README.md gives them. Of those for one purpose, the highest rank is read.
type Purpose = number | quantity | description | kit | other

table Heading | text: Str           | purpose: Purpose | rank: Int {
  part_number | "Part number"       | :number          | 2
  part_no     | "Part no"           | :number          | 1
  part_no_dot | "Part no."          | :number          | 1
  part        | "Part"              | :number          | 1
  number      | "Number"            | :number          | 1
  quantity    | "Quantity"          | :quantity        | 2
  qty         | "Qty"               | :quantity        | 1
  qty_dot     | "Qty."              | :quantity        | 1
  description | "Description"       | :description     | 2
  name        | "Name"              | :description     | 1
  sold_only   | "Sold only in kit"  | :kit             | 2
  kit         | "Kit"               | :kit             | 1
  kit_notes   | "Kit notes"         | :other           | 0
  per_kit     | "Qty per kit"       | :other           | 0
  sold_in     | "Sold only in"      | :other           | 0
  sold_query  | "Sold only in kit?" | :other           | 0
  unsold      | "Units unsold"      | :other           | 0
  notes       | "Notes"             | :other           | 0
  untitled    | ""                  | :other           | 0
}

type Spelling = plain | capitals | spaced
type Extras = List<(Heading, Spelling)> where it.size <= 5

// Each column's cell is a different number, which shows where a value was read from.
data Column { heading: Heading, written: Text, cell: Int }

fn spelled(heading: Heading, spelling: Spelling) -> Text {
  match spelling {
    :plain => heading.text
    :capitals => heading.text.upper_ascii()
    :spaced => " {heading.text}\u{a0}"
  }
}

fn foremost(columns: [Column], purpose: Purpose) -> List<Column> {
  rivals = columns.filter(it => it.heading.purpose == purpose)
  rivals.filter(it => rivals.all(rival => rival.heading.rank <= it.heading.rank))
}

fn expect_read_by_heading(columns: [Column], separator: Str) {
  text = [columns.map(it => it.written), columns.map(it => "{it.cell}")]
    .map(cells => cells.join(separator))
    .join("\n")
  chosen = [Purpose.number, :description, :quantity, :kit].map(it => foremost(columns, it))
  var doubts = chosen.filter(found => found.size > 1)
  about_kits = columns.filter(it => it.heading is :kit_notes | :per_kit | :sold_query)
  if chosen[3].is_empty() and not about_kits.is_empty() { doubts.push(about_kits) }
  about_sale = columns.filter(it => it.heading is :sold_in | :sold_query | :unsold)
  if not columns.any(it => it.heading == :sold_only) and not about_sale.is_empty() {
    doubts.push(about_sale)
  }

  if doubts.is_empty() {
    expect summary(text) == [chosen.map(found => found.map(it => "{it.cell}").join("")).join("|")]
  } else {
    expect parse(text) fails Unreadable { .. }
    message = summary(text)[0]
    expect doubts.any(named => named.all(it => message.contains("“{unicode.trim(it.written)}”")))
  }
}

test "the headings alone decide what's read or refused, in any order" (extras: Extras) {
  needed = [Purpose.number, :quantity].map(
    purpose => (sim.one_of(Heading.all.filter(it => it.purpose == purpose)), Spelling.plain)
  )
  var columns = List<Column>()
  for i, (heading, spelling) in needed + extras {
    columns.push(Column { heading, written: spelled(heading, spelling), cell: i + 1 })
  }

  separator = sim.one_of([",", ";", "\t", "|"])
  for first in 0..columns.size {
    turned = columns[first..].list() + columns[..first].list()
    expect_read_by_heading(turned, separator)
    expect_read_by_heading(turned.reversed(), separator)
  }
}

test "a column of notes doesn't change the separator, wherever it stands" {
  (heading, cell) = (`"Finish (paint; zinc; chrome; bare)"`, `"zinc; chrome"`)
  expect summary("{heading},Part,Qty\n{cell},A,1") == ["A||1|"]
  expect summary("Part,Qty,{heading}\nA,1,{cell}") == ["A||1|"]
}

table Mark  | text: Str {
  comma     | ","
  semicolon | ";"
  tab       | "\t"
  bar       | "|"
}

// A spreadsheet has to quote a cell that holds the separator, and may quote any other.
fn note(mark: Mark, count: u8, separator: Mark, is_quoted: Bool) -> Text {
  text = "a" + "{mark.text} b".repeat(count % 8)
  if is_quoted or mark == separator { "\"{text}\"" } else { text }
}

test "punctuation in an ignored column changes nothing" (
  separator: Mark,
  mark: Mark,
  counts: (u8, u8),
  is_quoted: Bool,
) {
  for at in 0..=3 {
    var header: List<Text> = ["Part", "Qty", "Kit"], row: List<Text> = ["A", "2", "K"]
    header.insert(at, note(mark, counts.0, separator, is_quoted))
    row.insert(at, note(mark, counts.1, separator, is_quoted))
    expect summary("{header.join(separator.text)}\n{row.join(separator.text)}") == ["A||2|K"]
  }
}

test "ditto marks don't give one part another's quantity and kit" {
  expect summary("Part\tName\tQty\tKit\nA\tBolt\t1\t\nB\t\"\t2\t\nC\t\"\t3\tK") == [
    "Line 3: a cell has both a line break and the list's separator, so it may hide a line. "
      + "Remove a stray \" mark, or put the cell on one line.",
  ]
}

test "a stray quote never hides a line, wherever its column stands" {
  (opening, closing, quantity) =
    each((`"`, `"`, "3"), (`"`, `Bolt 5/8"`, "AR"), (`"Big`, `Bolt 5/8"`, "3"))
  (separator, line_end, at) = (each(Mark.all).text, each("\n", "\r\n"), each(0..=3))
  var rows: List<List<Text>> = [["Part", "Qty", "Kit"], ["B", quantity, ""], ["C", quantity, "K"]]
  for i, cell in ["Notes", opening, closing] { rows[i].insert(at, cell) }
  expect summary(rows.map(row => row.join(separator)).join(line_end))[0]
    .starts_with("Line 2: a cell")
}

test "a quoted cell may have several lines, unless it has the separator too" {
  expect summary("Part;Name;Qty\nA;\"Bolt, long,\nzinc, grade 5\";2\nB;\"\nNut\";3")
    == ["A|Bolt, long,\nzinc, grade 5|2|", "B|Nut|3|"]
  expect summary("Part,Name,Qty\nA,\"Bolt, long,\nzinc, grade 5\",2")[0]
    .starts_with("Line 2: a cell")
}

test "a cell that may hide a line is the reason given, even in a row that's blank or too short" {
  row = each("\"\t\n\"\t\t", "A\t\"Big\t1\nB\t7\"")
  expect summary("Part\tName\tQty\n{row}")[0].starts_with("Line 2: a cell")
}

test "a ditto mark doesn't hide a line from the headings, or from a line that's cut short" {
  (text, line) = each(
    ("Part,Qty,Kit,\"\nA,1,K,\"\nB,2,,", 1),
    ("Part,Qty,Name,Kit\nB,2,\"\nC,3,\",K", 2),
    ("Part,Qty,Name\nB,2,\" \nC,AR,\"", 2),
  )
  expect summary(text)[0].starts_with("Line {line}: a cell")
}

test "a note of many short lines isn't taken for a ditto mark" {
  expect summary("Part\tQty\tNotes\nA\t1\t\"Torque\n35\nNm\ndry\"") == ["A||1|"]
}

table Remark   | text: Str {
  empty        | ""
  word         | "Bolt"
  inch_mark    | `Bolt 5/8"`
  ditto        | `"`
  spaced_ditto | `" `
  stray_quote  | `"Big bar`
}

// Someone who types a list may leave out the empty cells at the end of a line. A quantity may
// be "AR", for as required, and then the list has to be refused.
data Typed { remark: Remark, is_as_required: Bool, is_in_kit: Bool, is_cut_short: Bool }

test "a list with stray quotes is refused, or else each part has what its own line says" (
  heading: Remark,
  typed: (Typed, Typed, Typed),
  separator: Mark,
) {
  line_end = sim.one_of(["\n", "\r\n", "\r"])
  for at in 0..=3 {
    var header: List<Text> = ["Part", "Qty", "Kit"]
    header.insert(at, heading.text)
    var lines: List<Text> = [header.join(separator.text)], wanted = List<Text>()
    for i, line in [typed.0, typed.1, typed.2] {
      kit = if line.is_in_kit { "K{i}" } else { "" }
      quantity = if line.is_as_required { "AR" } else { "{i + 1}" }
      var cells: List<Text> = ["P{i}", quantity, kit]
      cells.insert(at, line.remark.text)
      while line.is_cut_short and cells.last() == "" { cells.pop() }
      lines.push(cells.join(separator.text))
      wanted.push("P{i}||{quantity}|{kit}")
      text = lines.join(line_end)
      _ = parse(text) catch _ { continue }
      expect summary(text) == wanted
    }
  }
}

type NoteLines = List<Int?> where it.size <= 8

test "a note with no separator in it is read, however many lines it has" (
  figures: NoteLines,
  separator: Mark,
) {
  lines = figures.map(figure => figure.map(it => "{it}") else "")
  text = "Part,Qty,Notes\nA,1,\"{lines.join("\n")}\"\nB,2,".replace(",", separator.text)
  expect summary(text) == ["A||1|", "B||2|"]
}

type Sign = letter | digit | space | break_line | return_carriage | mark(Mark)
type Signs = List<Sign> where it.size <= 6

fn written(sign: Sign) -> Text {
  match sign {
    :letter => "a"
    :digit => "7"
    :space => " "
    :break_line => "\n"
    :return_carriage => "\r"
    :mark(mark) => mark.text
  }
}

test "a quoted cell is refused exactly when it has both a line break and the separator" (
  signs: Signs,
  separator: Mark,
) {
  is_refused = signs.has(:mark(separator)) and signs.any(it => it is :break_line | :return_carriage)
  for at in 0..3 {
    var rows: List<List<Text>> = [["Part", "Qty", "Notes"], ["A", "1", ""], ["B", "2", ""]]
    rows[at][2] = "\"{signs.map(written).join("")}\""
    found = summary(rows.map(row => row.join(separator.text)).join("\n"))
    expect if is_refused {
      found[0].starts_with("Line {at + 1}: a cell")
    } else {
      found == ["A||1|", "B||2|"]
    }
  }
}
