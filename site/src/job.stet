// All that's saved: the author's work, and the parts list that she's checking it against.
import json { Json }
import ./drawing/planter
import ./rules/assembly
import ./rules/figure { Figure }
import ./rules/parts_list { PartsList }

// The list is kept as engineering wrote it. These conditions are also tested when a job is read.
pub data Job { figure: Figure, parts_csv: Text }
  where fits_drawing(figure) and is_readable(parts_csv)

pub Job is Json

pub fn Job.list(self) -> PartsList {
  parts_list.parse(@parts_csv) catch _ { panic("a job's list can be read") }
}

pub fn to_json(job: Job) -> Text {
  json.encode_deep(job) catch _ { panic("a figure has too few groups to be that deep") }
}

fn fits_drawing(work: Figure) -> Bool {
  groups = assembly.groups(work.nodes)
  assembly.pieces(work.nodes).map(piece => piece.id).sorted()
      == planter.pieces.map(piece => piece.id)
    and Set.of(groups.map(group => group.id)).size == groups.size
    and groups.all(group => not group.members.is_empty())
}

fn is_readable(parts_csv: Str) -> Bool {
  _ = parts_list.parse(parts_csv) catch _ { return false }
  true
}
