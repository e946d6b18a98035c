// The lemmas that take what's proved of one line to the whole list.
part of parts_list

proof fn one_more_line(
  after: PartsList,
  before: PartsList,
  lines: [List<Text>],
  line: List<Text>,
  columns: Columns,
) {
  require is_total_of(before, lines, columns) and has_added(after, before, line, columns)
  claim is_total_of(after, lines + [line], columns)
}

proof fn blank_line_adds_nothing(list: PartsList, line: [Text], columns: Columns) {
  require line.all(cell => cell.is_blank())
  claim has_added(list, list, line, columns)

  if line.get(columns.number) is some(typed) {
    prove every part: PartNumber { typed.trim().upper_ascii() != part } by {
      blank_is_no_number(typed, part)
    }
  }
}

proof fn blank_is_no_number(typed: Str, part: PartNumber) {
  require typed.is_blank()
  claim typed.trim().upper_ascii() != part

  // A part number has a visible character, and trimming can't make one appear.
  utf8_chars_trimmed(typed, c => '!' <= c <= '~')
}

proof fn same_rows(a: [List<Text>], b: [List<Text>], table: [List<List<u8>>]) {
  require csv.has_same_cells(a, table) and csv.has_same_cells(b, table)
  claim a == b
}
