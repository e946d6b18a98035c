import big { Integer }
import ../rules/assembly { PartNumber }
import ../rules/catalog
import ../rules/working { working }
import ../state/work

// A part's callout as it looks on the drawing, or an empty ring if it isn't in the job.
pub view Callout(part: PartNumber) {
  live callout = work.current.callout(part)
  live is_kit = not catalog.kits_numbered(work.current, part).is_empty()

  <span
    class="callout"
    class.square={@is_kit}
    class.missing={@callout is none}
    class.long={(@callout else 0) > 99}
  >
    if @callout is some(number) { "{number}" }
  </span>
}

// What the catalog will say about a part, and why.
pub view PartFacts(part: PartNumber) {
  line = work.lines.first_where(it => it.part == part) else return

  <div class="facts">
    <Callout part={part}/>
    <div>
      <b>{work.description(part)}</b>
      <p class="working">
        "{working(work.current.nodes, part, work.current.rows)} = "<b>"{line.quantity}"</b>
      </p>
      <Listed part={part} pictured={line.quantity}/>
      <p class="remarks muted">{catalog.remarks(work.current, line)}</p>
    </div>
  </div>
}

// Engineering's total, to go beside the drawing's.
pub view Listed(part: PartNumber, pictured: Integer) {
  match work.list.get(part)?.quantity {
    some(listed) if listed == pictured => <p class="success">"Engineering also lists {listed}."</p>
    some(listed) => <p class="warning">"Engineering lists {listed}."</p>
    none if not work.has_list => <p class="warning">"Engineering's list can't be used."</p>
    none => <p class="warning">"Engineering doesn't list this number."</p>
  }
}
