// What's still open in a job. The catalog is a draft until nothing is.
import ./assembly { PartNumber, has_part }
import ./callouts { TypedCallout }
import ./catalog { Line }
import ./figure { Change, Figure }
import ./parts_list { PartsList, count_in_kit }
import ./quantity { times_built, times_packed }
import ./reconcile { Disagreement, Topic }

// A saved job may have a list that's refused. Nothing is taken from it or compared with it until
// it has been corrected.
pub type Reading = accepted(PartsList) | refused(reason: Text)

pub fn read_list(text: Str) -> Reading {
  claim if result is :accepted(list) {
    parts_list.parse(text) returns parsed and identical(list, parsed)
  } else {
    parts_list.parse(text) fails _
  }

  parts = parts_list.parse(text) catch unreadable { return :refused(unreadable.message) }
  :accepted(parts)
}

// `unnumbered` has the ids of the pieces with no number, in order.
pub type Review {
  pub readonly has_list: Bool,
  pub readonly disagreements: List<Disagreement>,
  pub readonly unnumbered: List<Int>,
}

pub fn Review.new(figure: Figure, reading: Reading) -> Review {
  claim result.is_draft() != is_finished(figure, reading)
  claim result.has_list == (reading is :accepted(_))
  claim result.disagreements
    == if reading is :accepted(list) { reconcile.disagreements(figure, list) } else { [] }
  claim every id: Int { result.unnumbered.has(id) == lacks_number(figure, id) }

  unnumbered = unnumbered_in(figure)
  :accepted(list) = reading else return Review { has_list: false, disagreements: [], unnumbered }
  disagreements = reconcile.disagreements(figure, list)
  prove if disagreements.first() is some(it) {
    reconcile.differs(figure, list, it.part, reconcile.topic_of(it.difference))
  }

  Review { has_list: true, disagreements, unnumbered }
}

fn unnumbered_in(figure: Figure) -> List<Int> {
  claim every id: Int { result.has(id) == lacks_number(figure, id) }

  assembly.pieces(figure.nodes)
    .filter(piece => piece.number is none)
    .map(piece => piece.id)
    .sorted()
}

// The list can be used, nothing disagrees with it, and every piece has a number.
spec fn is_finished(figure: Figure, reading: Reading) -> Bool {
  :accepted(list) = reading else return false
  (every id: Int { not lacks_number(figure, id) }) and every part: PartNumber {
    every topic: Topic { not reconcile.differs(figure, list, part, topic) }
  }
}

spec fn lacks_number(figure: Figure, id: Int) -> Bool {
  any node in assembly.all_nodes(figure.nodes) {
    node is :piece(piece) and piece.id == id and piece.number is none
  }
}

pub fn Review.is_draft(self) -> Bool {
  not @has_list or not @disagreements.is_empty() or not @unnumbered.is_empty()
}

// What the printed page says above the drawing.
pub fn Review.notice(self) -> Text? {
  claim if result is some(text) {
    @is_draft() and text.starts_with("Draft: ")
  } else {
    not @is_draft()
  }

  var matters = List<Text>()
  if not @has_list { matters.push("engineering's list can't be used") }
  if not @disagreements.is_empty() {
    count = @disagreements.size.with_noun("disagreement", "disagreements")
    matters.push("{count} with engineering")
  }

  if not @unnumbered.is_empty() {
    matters.push("{@unnumbered.size.with_noun("piece", "pieces")} with no number")
  }

  if matters.is_empty() { none } else { "Draft: {matters.join(", and ")}." }
}

// The download has no notice in it, so its name has to say.
pub fn Review.file_name(self) -> Text {
  claim result.contains("draft") == @is_draft()

  if @is_draft() { "catalog-page-draft.csv" } else { "catalog-page.csv" }
}

// The harm would be a catalog that isn't marked as a draft, and misleads whoever orders from it.
pub proof fn a_finished_catalog_can_be_trusted(figure: Figure, list: PartsList) {
  require not Review(figure, :accepted(list)).is_draft()

  spec lines = catalog.lines(figure, list)
  claim every line in lines { matches_engineering(line, list) }

  // Whoever has to order a kit to get a part finds as many there as engineering packs.
  claim every line in lines {
    line.sale is :alone(_) or every kit: PartNumber {
      times_packed(figure.nodes, line.part, kit, figure.rows) == count_in_kit(list, line.part, kit)
    }
  }

  // Nothing that the machine takes is left out, and nobody is sent to a kit that isn't there.
  claim every part, listed in list {
    listed.quantity.value() == 0 or lines.any(line => line.part == part)
  }

  claim every line in lines {
    every kit in line.sale.kits() { lines.any(other => other.part == kit) }
  }
}

spec fn matches_engineering(line: Line, list: PartsList) -> Bool {
  listed = list.get(line.part) else return false
  line.quantity.value() == listed.quantity.value() and match line.sale {
    :alone(_) => listed.kits.is_empty()
    :only_in(kits) => not kits.is_empty()
      and every kit: PartNumber { kits.has(kit) == listed.kits.has(kit) }
  }
}

// The harm would be a catalog that counts otherwise, or stops being a draft, for a change of refs.
pub proof fn typing_a_callout_changes_nothing_else(
  before: Figure,
  list: PartsList,
  chosen: PartNumber,
  callout: TypedCallout,
) {
  claim if changed(before, :set_callout(chosen, callout)) returns after {
    count_alike(before, after) and every part: PartNumber {
      every topic: Topic {
        reconcile.differs(after, list, part, topic) == reconcile.differs(before, list, part, topic)
      }
    }
  }
}

fn changed(take figure: Figure, change: Change) -> Figure {
  figure.apply(change)
  figure
}

spec fn count_alike(before: Figure, after: Figure) -> Bool {
  every part: PartNumber {
    has_part(after.nodes, part) == has_part(before.nodes, part)
      and times_built(after.nodes, part, after.rows) == times_built(before.nodes, part, before.rows)
  }
}
