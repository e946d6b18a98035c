// The page that goes in the parts catalog.
import fields
import icons { Icon }
import extra/data_table { Query, column }
import ../drawing/overlay
import ../drawing/planter
import ../rules/balloons { sheet_height, sheet_width }
import ../rules/catalog { Line }
import ../state/work
import ./artwork
import ./problems
import ./spreadsheet

pub data Entry {
  callout: Int,
  part: Text,
  description: Text,
  quantity: Text,
  is_orderable: Bool,
  remarks: Text,
}

pub Entry is fields.Fields

// The callout under the pointer, on the drawing or in the table.
var pointed: Int? = none

live entries = work.lines.map(line => entry_for(line))

fn entry_for(line: Line) -> Entry {
  Entry {
    callout: line.callout,
    part: line.part,
    description: work.description(line.part),
    quantity: line.quantity.decimal(),
    is_orderable: line.sale is :alone(_),
    remarks: catalog.remarks(work.current, line),
  }
}

fn download() {
  headings: List<Text> = ["Ref", "Part number", "Description", "Quantity", "Sold alone", "Remarks"]
  spreadsheet.download(work.matters.file_name(), headings, @entries.map(cells))
}

fn cells(it: Entry) -> List<Text> {
  [
    "{it.callout}",
    it.part,
    it.description,
    it.quantity,
    if it.is_orderable { "Yes" } else { "No" },
    it.remarks,
  ]
}

pub view CatalogPage() {
  <div class="desk">
    <div class="row tools">
      <button on.click={problems.attempt(:renumber(overlay.clockwise(work.balloons)))}>
        <Icon name={icons.rotate_cw}/>"Renumber clockwise"
      </button>
      <button class="end" on.click={download()}><Icon name={icons.download}/>"Download CSV"</button>
      <button class="primary" on.click={Window.print()}><Icon name={icons.printer}/>"Print"</button>
    </div>
    <article class="leaf light">
      <header>
        <div>
          <p class="maker">"Meadowlark Implement Co. parts catalog"</p>
          <h2>"Toolbar and row unit"</h2>
        </div>
        <p class="model">"{work.current.rows}-row planter"</p>
      </header>
      if work.matters.notice() is some(notice) { <p class="draft">{notice}</p> }
      <Plate/>
      <div class="entries"><Entries/></div>
      <footer>
        "Quantities are for the whole machine. A square balloon is a kit. A number in brackets can't be ordered alone."
      </footer>
    </article>
  </div>
}

view Plate() {
  <svg
    class="plate"
    viewBox="0 0 {sheet_width} {sheet_height}"
    role="img"
    aria-label="Exploded view of the planter"
  >
    <artwork.Halos halos={work.halos}/>
    <artwork.Guides/>
    for drawn in planter.pieces {
      callout = if work.drawn[drawn.id].number is some(part) {
        work.current.callout(part)
      } else {
        none
      }
      <g
        class="inked"
        class.pointed={callout is not none and callout == @pointed}
        on.pointerenter={@pointed = callout}
        on.pointerleave={@pointed = none}
      >
        <artwork.Facets piece={drawn}/>
      </g>
    }
    for i, balloon in work.balloons key i { <artwork.Leader balloon={balloon}/> }
    for i, balloon in work.balloons key i {
      <artwork.Bubble
        balloon={balloon}
        on.pointerenter={@pointed = balloon.callout}
        on.pointerleave={@pointed = none}
      />
    }
    for tag in work.tags { <artwork.TagLabel tag={tag} rows={work.current.rows}/> }
  </svg>
}

// The list runs down two columns, so that it fits on one sheet with the drawing.
view Entries() {
  live half = @entries.size.ceil_div(2)

  <div class="halves">
    <Half label="Catalog parts" rows={@entries[..@half].list()}/>
    if @entries.size > 1 {
      <Half label="Catalog parts, continued" rows={@entries[@half..].list()}/>
    }
  </div>
}

view Half(label: Str, rows: List<Entry>) {
  live columns = [
    column("callout", "Ref", sortable: false),
    column("part", "Part number", sortable: false),
    column("description", "Description", sortable: false, cell_class: "wrap"),
    column("quantity", "Qty", sortable: false, numeric: true),
  ]
  live table =
    data_table.table(rows, entry => entry.part, @columns, Query { page_size: max(rows.size, 1) })

  <data_table.Table
    table={@table}
    label={label}
    cards={false}
    empty="Number a piece on the drawing, and it's listed here."
  >
    view row(index, row) {
      <data_table.TableRow
        table={@table}
        index={index}
        row={row}
        cell={Cell}
        on.pointerenter={@pointed = row.record.callout}
        on.pointerleave={@pointed = none}
      />
    }
  </data_table.Table>
}

view Cell(entry: Entry, field: Text) {
  match field {
    "callout" => <b class.pointed={entry.callout == @pointed}>"{entry.callout}"</b>
    "part" if entry.is_orderable => <span class="part">{entry.part}</span>
    "part" => <span class="part">"[{entry.part}]"</span>
    "description" => {
      {entry.description}
      if not entry.remarks.is_empty() { <small>{entry.remarks}</small> }
    }
    else => <div class="quantity">{entry.quantity}</div>
  }
}
