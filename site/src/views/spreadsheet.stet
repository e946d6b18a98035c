import browser
import csv

const months: List<Text> = [
  "january", "february", "march", "april", "may", "june", "july", "august", "september", "october",
  "november", "december",
]

pub fn download(name: Str, headings: [Text], rows: List<List<Text>>) {
  // Excel needs this mark to read the file as UTF-8.
  Files.download(File(["\u{feff}{line(headings)}{rows.map(row => line(row)).join("")}"], name))
}

// A ' goes before each cell that a spreadsheet would change, as it would 0406, 3-4 and DEC-10.
// Excel shows that mark, so the other cells go without.
fn line(cells: [Text]) -> Text {
  formats = cells.map(cell => if names_a_month(cell) { csv.ColumnFormat.codes } else { :words })
  var writer = csv.Writer.for_people(',', formats)
  writer.write_row(cells)
  writer.take_text()
}

fn names_a_month(cell: Str) -> Bool {
  letters = cell.lower_ascii().bytes.filter(byte => byte is 'a'..='z')
  letters.size >= 3 and months.any(month => month.bytes.starts_with(letters))
}
