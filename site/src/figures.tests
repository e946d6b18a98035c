// Other work on the planter than the sample's, which several files of tests share.
import ./rules/assembly { Group, Kind, PartNumber }
import ./rules/builders { part }
import ./rules/callouts { TypedCallout }
import ./rules/figure { Change, Figure, Unchecked }
import ./rules/flaws { max_groups, max_unshown }
import ./rules/regroup
import ./sample

pub type PieceId = Int where 0 <= it < 48
pub type GroupId = Int where 1 <= it <= 12
pub type Few = Int where 1 <= it <= 3

pub type Edit =
  | number(PieceId, Few)
  | erase(PieceId)
  | repeat(PieceId, PieceId, Few)
  | kit(PieceId, PieceId, Few)
  | kit_of_one(PieceId, Few)
  | ungroup(GroupId)
  | move(PieceId, GroupId)
  | rows(Few)
  | unshown(Few, Few, GroupId)
  | unshown_kit(Few, Few, GroupId)
  | callout(PieceId, TypedCallout)

pub type Edits = List<Edit> where it.size <= 12

// The sample, after whichever of these edits it accepts.
pub fn edited(edits: Edits) -> Figure {
  var figure = sample.half_done()
  for step in edits {
    change: Change = match step {
      :number(id, choice) => :set_number([id], part("P{choice}"))
      :erase(id) => :set_number([id], none)
      :repeat(id, other, times) => :add_group([id, other], "Set", :repeated(times))
      :kit(id, other, choice) => {
        figure = with_kit(figure, [id, other], part("K{choice}"))
        continue
      }
      :kit_of_one(id, choice) => {
        figure = with_kit(figure, [id], part("K{choice}"))
        continue
      }
      :ungroup(id) => :ungroup(id)
      :move(id, into) => :move([:piece(id)], into, none)
      :rows(count) => :set_rows(count)
      :unshown(choice, count, into) =>
        :add_unshown(unshown_part(choice), count, figure.group(into)?.id)
      :unshown_kit(choice, count, into) => {
        id = figure.unused_piece_id()
        figure.apply(:add_unshown(unshown_part(choice), count, figure.group(into)?.id))
        figure = with_kit(figure, [id], part("K{choice}"))
        continue
      }
      :callout(choice, callout) => {
        parts = assembly.parts(figure.nodes)
        :set_callout(parts[choice % parts.size], callout)
      }
    }

    figure.apply(change) catch :straddles(_) | :callout_taken(_, _) { continue }
  }

  figure
}

// One is drawn in a kit, one is only on engineering's list, and an edit may draw the third.
fn unshown_part(choice: Few) -> PartNumber { part(["HW-0406", "SD-455", "P1"][choice - 1]) }

// The sample with every piece right, which leaves the drive chain and the eight knobs.
pub fn finished() -> Figure {
  var figure = sample.half_done()
  figure.apply(:set_number([16], "SD-412"))
  figure.apply(:set_number([41, 42], "WH-652"))
  figure.apply(:set_number([46], "RC-712"))
  figure.apply(:set_number([10, 13], "HW-1025"))
  figure.apply(:repeat_piece(29, "Repeated set", 6))
  figure.apply(:move([:piece(19)], 5, none))
  figure
}

// The finished sample, with three knobs that aren't shown in no group, and a decal in the meter
// wear kit.
pub fn with_unshown() -> Figure {
  var figure = finished()
  figure.apply(:add_unshown("SD-446", 3, none))
  figure.apply(:add_unshown("DC-1", 1, 5))
  figure
}

// Makes a kit as an earlier page did, which let it go in one of its own number. Such jobs still
// open.
pub fn with_kit(figure: Figure, ids: [Int], number: PartNumber) -> Figure {
  var nodes = figure.nodes
  wrapper = Group { id: figure.unused_group_id(), name: "Kit", kind: :kit(number), members: [] }
  regroup.wrap(edit nodes, ids, wrapper) catch _ { return figure }
  callouts = figure.callouts.following(assembly.parts(nodes))
  Figure.from_stand_in(Unchecked { rows: figure.rows, nodes, callouts }) else panic("it won't open")
}

// The most balloons that a sheet can have: every piece has its own number, and every group is a
// kit. If they're `crowded`, the kits are all around one piece.
pub fn fullest(crowded: Bool) -> Figure {
  var figure = sample.blank()
  for id in 0..48 { figure.apply(:set_number([id], part("P{id}"))) }
  for id in 0..max_groups {
    figure.apply(:add_group([if crowded { 0 } else { id }], "Kit", Kind.kit(part("K{id}"))))
  }

  figure
}

// Adds as many unshown pieces as a job may have, each with its own number.
pub fn with_most_unshown(take figure: Figure, into: Int? = none) -> Figure {
  for i in 0..max_unshown { figure.apply(:add_unshown(part("U{i}"), 999, into)) }

  figure
}
