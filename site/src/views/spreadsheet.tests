import csv
import test_tabs { BrowserTab }
import ../sample
import ../steps { open_figure }

with test_tabs

// Returns the rows of the catalog, and then those of the disagreements.
fn download_both(tab: BrowserTab) -> List<List<List<Text>>> {
  tab.click("Catalog page")
  tab.click("Download CSV")
  tab.click("Parts list")
  tab.click("Download disagreements")
  tab.downloads().map(file => csv.rows(file.text(), ','))
}

test "a spreadsheet won't drop a part number's zero, or take a size for a date" {
  var figure = sample.blank()
  figure.apply(:set_number([0], "0406"))
  tab = open_figure(figure, parts_csv: "Part,Name,Qty\n0406,3/4,2")
  for rows in download_both(tab) { expect rows[1][..3] == ["1", "'0406", "'3/4"] }
}

// What part numbers are made of. A spreadsheet may convert any cell that has no other word in it.
table Token  | text: Str     | is_other_word: Bool {
  digit      | "3"           | false
  padded     | "0406"        | false
  long       | "40063813339" | false
  exponent   | "1E5"         | false
  month      | "DEC"         | false
  odd_month  | "SEPT"        | false
  full_month | "MARCH"       | false
  word       | "HW"          | true
  like_month | "DECAL"       | true
}

test "every cell that a spreadsheet could convert is marked as text, and no plain code is" {
  set_time_limit(120s)
  var is_marked = Map<Text, Bool>()
  for token in Token.all {
    for joint in ["", "-", "/", "."] {
      is_marked["{token.text}{joint}12"] = not token.is_other_word
      is_marked["10{joint}{token.text}"] = not token.is_other_word
    }
  }

  // A short whole number is shown as it's written.
  for number in ["312", "103", "100406"] { is_marked[number] = false }

  lines = is_marked.keys().map(code => "{code},{code},1000000000000001")
  parts_csv = "Part,Name,Qty\n{lines.join("\n")}"
  report = download_both(open_figure(sample.blank(), parts_csv: parts_csv))[1]
  for i, code in is_marked.keys() {
    written = if is_marked[code] { "'{code}" } else { code }
    expect report[i + 1][1..5] == [written, written, "'1000000000000001", "0"]
  }
}
