// Engineering's whole list, side by side with what the drawing comes to.
import fields
import icons { Icon }
import extra/data_table { DataTable, Query, column }
import ../drawing/planter
import ../rules/assembly { PartNumber }
import ../rules/wording
import ../state/work
import ./list_dialog { ListDialog }
import ./spreadsheet

pub data Compared {
  callout: Int?,
  part: Text,
  description: Text,
  listed: Text,
  pictured: Text,
  status: Text,
  detail: Text,
}

pub Compared is fields.Fields

live unlisted = work.lines.map(line => line.part).filter(part => not work.list.has(part))
live parts = if work.has_list { work.list.keys() + @unlisted } else { [] }

live differences = work.disagreements.group_by(found => found.part)

// The parts that need attention come first.
live rows = @parts.map(part => compare(part)).sorted_by(row => row.detail.is_empty())

fn compare(part: PartNumber) -> Compared {
  sentences = (@differences.get(part) else []).map(found => wording.explain(found.difference))
  Compared {
    callout: work.current.callout(part),
    part,
    description: work.description(part),
    listed: work.list.get(part)?.quantity.decimal() else "0",
    pictured: work.lines.first_where(line => line.part == part)?.quantity.decimal() else "0",
    status: if sentences.is_empty() { "Agrees" } else { "Disagrees" },
    detail: sentences.join(" "),
  }
}

fn download() {
  var report = List<List<Text>>()
  for it in @rows.filter(row => not row.detail.is_empty()) {
    callout = it.callout.map(number => "{number}") else ""
    report.push([callout, it.part, it.description, it.listed, it.pictured, it.detail])
  }

  for id in work.unnumbered {
    report.push(["", "", planter.pieces[id].shape.title, "", "", "This piece has no part number."])
  }

  headings: List<Text> = [
    "Ref", "Part number", "Description", "Engineering", "Drawing", "Disagreement",
  ]
  spreadsheet.download("disagreements.csv", headings, report)
}

pub view Comparison() {
  var is_replacing = false
  var query = Query { page_size: 100 }
  live columns = [
    column("part", "Part number", cell_class: "part"),
    column("callout", "Ref"),
    column("description", "Description", cell_class: "wrap"),
    column("listed", "Engineering", sortable: false, numeric: true),
    column("pictured", "Drawing", sortable: false, numeric: true),
    column("status", "Status", filter: true),
    column("detail", "Disagreement", sortable: false, cell_class: "wrap"),
  ]
  live table = data_table.table(@rows, row => row.part, @columns, @query, on.query: @query = value)
  live why_empty = if work.has_list {
    "There are no parts on the list or the drawing yet."
  } else {
    "Nothing is compared until the list is corrected."
  }

  <section class="comparison stack">
    <header class="row">
      <hgroup>
        <h2>"Engineering's list against the drawing"</h2>
        if work.has_list {
          agreed = @rows.size - @differences.size
          <p class="muted">"{agreed} of {@rows.size.with_noun("part", "parts")} in agreement"</p>
        }
      </hgroup>
      <button class="end" on.click={@is_replacing = true}>
        <Icon name={icons.file_up}/>"Edit or replace the list"
      </button>
      <button class="primary" disabled={not work.has_list} on.click={download()}>
        <Icon name={icons.download}/>"Download disagreements"
      </button>
    </header>
    <DataTable table={@table} label="Parts" empty={@why_empty}>
      view cell(row, field) {
        if field == "status" {
          <span
            class="badge"
            class.success={row.detail.is_empty()}
            class.warning={not row.detail.is_empty()}
          >
            {row.status}
          </span>
        } else {
          {@table.cell_text(row, field)}
        }
      }
    </DataTable>
  </section>
  if @is_replacing { <ListDialog on.close={@is_replacing = false}/> }
}
