import browser
import csv

pub fn download(name: Str, headings: [Text], rows: List<List<Text>>) {
  var writer = csv.Writer.for_people(',')
  writer.write_row(headings)
  for row in rows { writer.write_row(row) }

  // Excel needs this mark to read the file as UTF-8.
  Files.download(File(["\u{feff}{writer.take_text()}"], name))
}
