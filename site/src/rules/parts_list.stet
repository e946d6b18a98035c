// Engineering's parts list, which comes as CSV or as cells pasted from a spreadsheet.
import big { Integer, Nat }
import csv
import ./assembly { PartNumber }
import ./headings { Columns }

part proofs/parts_list

// What a kit cell may say in place of a kit. Each has the form of a part number.
const no_words: List<Text> = ["-", "N/A", "NO", "N", "NONE", "FALSE"]
const yes_words: List<Text> = ["YES", "Y", "X", "TRUE"]

// A part with any `kits` is sold only in those. Its `quantity`, and its count in each kit, are for
// the whole machine.
pub type Listed {
  pub readonly description: Text,
  pub readonly quantity: Integer,
  pub readonly kits: Map<PartNumber, Integer> = Map(),
}
  claim every kit, _ in @kits { not no_words.has(kit) and not yes_words.has(kit) }

pub type PartsList = Map<PartNumber, Listed>

pub data Unreadable { message: Text }

const separators: List<csv.Separator> = ['\t', '|', ';', ',']

// Descriptions are full of inch marks, which a spreadsheet doesn't quote when it copies them.
const leniency = csv.Leniency { quotes: :allow_bare }

// A list with one bad line is refused whole, since a part that was skipped would go unnoticed.
pub fn parse(text: Str) -> PartsList fails Unreadable {
  // Every line is read, from the columns that have the best right, and nothing is made up.
  claim if succeeds and table_in(text) returns rows { is_read_from(result, rows) }

  // No line's cells have gone into another line's.
  claim if succeeds and table_in(text) returns rows {
    every row in rows { swallows_no_line(row, find_separator(text)) }
  }

  read_lines(text) catch csv.ParseError(error) {
    fail Unreadable { message: "Line {error.line}: {error.kind.message()}." }
  }
}

// All the text's rows, with the headings first. Only the claims use this.
fn table_in(text: Str) -> List<List<Text>> {
  separator = find_separator(text)
  csv.rows(csv.repair(text, separator, leniency), separator)
}

spec fn swallows_no_line(row: [Text], separator: csv.Separator) -> Bool {
  every text in row {
    not text.has(separator) or not (text.has('\n') or text.has('\r'))
  }
}

spec fn is_read_from(list: PartsList, rows: [List<Text>]) -> Bool {
  rows.size > 0 and any columns: Columns {
    headings.are_best(columns, rows[0]) and is_total_of(list, rows[1..], columns)
  }
}

// The list has the parts that these lines name and no others. A part's quantity is the sum of its
// lines, its kits are those that any of them names, and its count in a kit is the sum of those
// lines.
spec fn is_total_of(list: PartsList, lines: [List<Text>], columns: Columns) -> Bool {
  every part: PartNumber {
    list.has(part) == lines.any(line => names(line, columns.number, part))
      and quantity_of(list, part) == lines.sum(line => quantity_on(line, columns, part))
      and every kit: PartNumber {
        confines(list, part, kit) == lines.any(line => puts_in_kit(line, columns, part, kit))
          and count_in_kit(list, part, kit) == lines.sum(line => count_on(line, columns, part, kit))
      }
  }
}

spec fn names(line: [Text], column: Int?, part: PartNumber) -> Bool {
  column is some(at) and line.get(at) is some(typed) and typed.trim().upper_ascii() == part
}

spec fn quantity_on(line: [Text], columns: Columns, part: PartNumber) -> Int {
  typed = line.get(columns.quantity) else return 0
  if names(line, columns.number, part) { value_of_digits(typed.trim(), 10) } else { 0 }
}

spec fn puts_in_kit(line: [Text], columns: Columns, part: PartNumber, kit: PartNumber) -> Bool {
  names(line, columns.number, part)
    and names(line, columns.kit, kit)
    and kit != part
    and not no_words.has(kit)
}

spec fn count_on(line: [Text], columns: Columns, part: PartNumber, kit: PartNumber) -> Int {
  if puts_in_kit(line, columns, part, kit) { quantity_on(line, columns, part) } else { 0 }
}

pub spec fn count_in_kit(list: PartsList, part: PartNumber, kit: PartNumber) -> Int {
  if list.get(part) is some(listed) and listed.kits.get(kit) is some(count) {
    count.value()
  } else {
    0
  }
}

spec fn quantity_of(list: PartsList, part: PartNumber) -> Int {
  if list.get(part) is some(listed) { listed.quantity.value() } else { 0 }
}

fn read_lines(text: Str) -> PartsList {
  claim if succeeds and table_in(text) returns rows { is_read_from(result, rows) }
  claim if succeeds and table_in(text) returns rows {
    every row in rows { swallows_no_line(row, find_separator(text)) }
  }

  separator = find_separator(text)
  strict = csv.repair(text, separator, leniency)

  // A named reader would refuse any repeated heading, even over columns that are ignored.
  var reader = csv.reader(strict, separator)
  header: List<Text> = if reader.next() { copy reader.row } else { [] }
  refuse_hidden_lines(header, separator, reader.line)
  columns = headings.find_columns(header)
  var list: PartsList = Map()
  spec table = csv.table_of(csv.without_bom(strict, true), separator)
  spec var lines = List<List<Text>>()
  while reader.next() {
    invariant reader.separator_byte() == separator and not reader.is_exact()
    invariant table[lines.size + 1..] == csv.table_of(reader.remaining(), separator)
    invariant csv.has_same_cells([header] + lines, table[..lines.size + 1])
    invariant is_total_of(list, lines, columns)
    invariant every row in lines { swallows_no_line(row, separator) }

    spec earlier = lines
    spec lines = lines + [reader.row]
    refuse_hidden_lines(reader.row, separator, reader.line)
    if reader.row.size != header.size {
      fail csv.ParseError { line: reader.line, kind: :wrong_cell_count }
    }

    if reader.row.all(cell => cell.is_blank()) {
      proof blank_line_adds_nothing(list, reader.row, columns)
      proof one_more_line(list, list, earlier, reader.row, columns)
      continue
    }

    spec before = list
    add_line(edit list, reader.row, columns) catch problem {
      fail Unreadable { message: "Line {reader.line}: {problem.message}" }
    }

    proof one_more_line(list, before, earlier, reader.row, columns)
  }

  proof {
    if table_in(text) returns rows { same_rows(rows, [header] + lines, table) }
  }

  prove ([header] + lines)[1..] == lines

  list
}

// Punctuation in a column that's ignored can mislead the guess, so the headings have the last word.
fn find_separator(text: Str) -> csv.Separator {
  guess = csv.guess_separator(text)
  if splits_header(text, guess) { return guess }
  separators.first_where(separator => splits_header(text, separator)) else guess
}

fn splits_header(text: Str, separator: csv.Separator) -> Bool {
  strict = csv.repair(text, separator, leniency)
  var reader = csv.reader(strict, separator)
  (reader.next() catch _ { false }) and headings.has_required(reader.row)
}

// A stray " opens a quoted cell, and the next ditto or inch mark closes it. That's sound CSV, and
// the cell that has swallowed others can't be told from a real note, so both are refused.
fn refuse_hidden_lines(row: [Text], separator: csv.Separator, line: Int) {
  if row.any(cell => cell.has(separator) and (cell.has('\n') or cell.has('\r'))) {
    fail Unreadable {
      message: "Line {line}: a cell has both a line break and the list's separator, "
        + "so it may hide a line. Remove a stray \" mark, or put the cell on one line.",
    }
  }
}

// A part may be on several lines, as when it's used in several places, and those add up.
fn add_line(edit list: PartsList, row: [Text], columns: Columns) {
  claim if succeeds { has_added(list, old list, row, columns) }

  number = read_number(cell(row, columns.number))
  typed = cell(row, columns.quantity)
  quantity = Nat.parse_decimal(typed)
    else fail Unreadable { message: "“{typed}” isn't a whole quantity." }

  edit listed =
    list.get_or_insert(number, Listed { description: "", quantity: Integer.from_int(0) })
  listed.quantity = listed.quantity.add(quantity.to_integer())
  if listed.description.is_empty() { listed.description = cell(row, columns.description) }

  kit = read_kit(cell(row, columns.kit)) else return

  // Some lists put a kit's number in that column on the kit's own line too.
  if kit == number { return }
  edit count = listed.kits.get_or_insert(kit, Integer.from_int(0))
  count = count.add(quantity.to_integer())
}

spec fn has_added(after: PartsList, before: PartsList, line: [Text], columns: Columns) -> Bool {
  every part: PartNumber {
    after.has(part) == (before.has(part) or names(line, columns.number, part))
      and quantity_of(after, part) == quantity_of(before, part) + quantity_on(line, columns, part)
      and every kit: PartNumber {
        confines(after, part, kit)
            == (confines(before, part, kit) or puts_in_kit(line, columns, part, kit))
          and count_in_kit(after, part, kit)
            == count_in_kit(before, part, kit) + count_on(line, columns, part, kit)
      }
  }
}

spec fn confines(list: PartsList, part: PartNumber, kit: PartNumber) -> Bool {
  list.get(part) is some(listed) and listed.kits.has(kit)
}

fn cell(row: [Text], column: Int?) -> Text {
  if column is some(at) { row[at].trim() } else { "" }
}

fn read_kit(typed: Str) -> PartNumber? {
  if typed.is_empty() { return none }
  kit = read_number(typed)
  if yes_words.has(kit) {
    fail Unreadable { message: "“{typed}” doesn't say which kit. Give the kit's part number." }
  }

  if no_words.has(kit) { none } else { kit }
}

fn read_number(typed: Str) -> PartNumber {
  assembly.part_number(typed) else fail Unreadable { message: "“{typed}” isn't a part number." }
}
