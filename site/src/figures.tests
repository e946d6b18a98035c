// Other work on the planter than the sample's, which several files of tests share.
import ./rules/assembly { Kind }
import ./rules/builders { part }
import ./rules/figure { Change, Figure }
import ./sample

pub type PieceId = Int where 0 <= it < 48
pub type GroupId = Int where 1 <= it <= 12
pub type Few = Int where 1 <= it <= 3

pub type Edit =
  | number(PieceId, Few)
  | erase(PieceId)
  | repeat(PieceId, PieceId, Few)
  | kit(PieceId, PieceId, Few)
  | ungroup(GroupId)
  | move(PieceId, GroupId)
  | rows(Few)

pub type Edits = List<Edit> where it.size <= 12

// The sample, after whichever of these edits it accepts.
pub fn edited(edits: Edits) -> Figure {
  var work = sample.half_done()
  for step in edits {
    change: Change = match step {
      :number(id, choice) => :set_number([id], part("P{choice}"))
      :erase(id) => :set_number([id], none)
      :repeat(id, other, times) => :add_group([id, other], "Set", :repeated(times))
      :kit(id, other, choice) => :add_group([id, other], "Kit", :kit(part("K{choice}")))
      :ungroup(id) => :ungroup(id)
      :move(id, into) => :move([:piece(id)], into, none)
      :rows(count) => :set_rows(count)
    }

    work.apply(change) catch :straddles(_) { continue }
  }

  work
}

// The most balloons that a sheet can have: every piece has its own number, and every group is a
// kit. If they're `crowded`, the kits are all around one piece.
pub fn fullest(crowded: Bool) -> Figure {
  var work = sample.blank()
  for id in 0..48 { work.apply(:set_number([id], part("P{id}"))) }
  for id in 0..figure.max_groups {
    work.apply(:add_group([if crowded { 0 } else { id }], "Kit", Kind.kit(part("K{id}"))))
  }

  work
}
