// All that's saved: the author's work, and the parts list that she's checking it against.
import json { Json }
import ./drawing/planter
import ./rules/assembly
import ./rules/figure { Figure }

// The condition is also tested when a job is read. The list is kept as engineering wrote it, and
// may be any text, so that a list that's refused can't take the author's work with it.
pub data Job { figure: Figure, parts_csv: Text } where fits_drawing(figure)

pub Job is Json

pub fn to_json(job: Job) -> Text {
  json.encode_deep(job) catch _ { panic("a figure has too few groups to be that deep") }
}

pub data ListChanged {}

// `seen` is the list that the author began from.
pub fn Job.replace_list(edit self, parts_csv: Str, seen: Str) {
  // No list is lost that she hasn't seen, and nothing else blocks hers.
  claim succeeds == (old @parts_csv == seen)
  claim @parts_csv == if succeeds { parts_csv } else { old @parts_csv[..] }
  claim identical(@figure, old @figure)

  if @parts_csv != seen { fail ListChanged {} }
  self = Job { ..self, parts_csv }
}

fn fits_drawing(figure: Figure) -> Bool {
  (pieces, groups) = (assembly.pieces(figure.nodes), assembly.groups(figure.nodes))
  assembly.drawn_pieces(figure.nodes).map(piece => piece.id).sorted()
      == planter.pieces.map(piece => piece.id)
    and Set.of(pieces.map(piece => piece.id)).size == pieces.size
    and Set.of(groups.map(group => group.id)).size == groups.size
    and groups.all(group => not group.members.is_empty())
}
