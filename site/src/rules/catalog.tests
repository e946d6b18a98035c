import sim
import ../figures { Edits }
import ./builders { every_row, kit, part, piece, repeated, unshown }

fn printed(figure: Figure, csv: Str) -> List<Text> {
  lines(figure, parts_list.parse("Part,Qty,Kit\n{csv}"))
    .map(line => "{line.callout} {line.part} ×{line.quantity} {remarks(figure, line)}")
}

test "each part has one line, with its quantity and its kits" {
  hub = kit("HUB", [piece("BOLT"), repeated(3, [piece("RIVET")]), kit("BAG", [piece("SEAL")])])
  expect printed(Figure(4, [every_row([piece("BOLT"), piece(""), repeated(2, [hub])])]), "") == [
    "1 BOLT ×12 Also in kit 2 (HUB).",
    "2 HUB ×8 Includes refs 1, 3 (×3), 4, 5.",
    "3 RIVET ×24 Not sold alone. In kit 2 (HUB).",
    "4 BAG ×8 Not sold alone. In kit 2 (HUB). Includes ref 5.",
    "5 SEAL ×8 Not sold alone. In kit 4 (BAG).",
  ]
}

test "a loose piece that engineering only sells in a kit points there, though the job lacks it" {
  expect printed(Figure(1, [piece("SEAL")]), "SEAL,1,BAG")
    == ["1 SEAL ×1 Not sold alone. In kit BAG."]
}

test "lines are in the order of their callouts" {
  var figure = Figure(1, [piece("A"), piece("B")])
  figure.apply(:renumber([part("B")]))
  expect printed(figure, "C,1,") == ["1 B ×1 ", "2 A ×1 "]
}

test "a kit's counts are for one kit, whatever repeats around it or within it" {
  set = kit("SET", [every_row([repeated(2, [piece("PIN")])]), piece("PIN"), piece("")])
  expect printed(Figure(4, [repeated(5, [set]), kit("BARE", [piece("")])]), "")
    == ["1 SET ×5 Includes ref 2 (×9).", "2 PIN ×45 Not sold alone. In kit 1 (SET).", "3 BARE ×1 "]
}

test "a line says last that it isn't shown, or how much of it isn't" {
  bag = kit("BAG", [unshown(2, "PIN"), unshown(1, "CLIP")])
  row = every_row([piece("PIN"), repeated(3, [bag])])
  expect printed(Figure(4, [row, unshown(5, "PIN"), unshown(1, "DECAL")]), "") == [
    "1 PIN ×33 Also in kit 2 (BAG). Quantity includes 29 not shown.",
    "2 BAG ×12 Includes refs 1 (×2), 3. Not shown.",
    "3 CLIP ×12 Not sold alone. In kit 2 (BAG). Not shown.",
    "4 DECAL ×1 Not shown.",
  ]
}

test "a kit is shown if any piece in it is drawn, even one with no number" {
  (seen, hidden) = (kit("K", [piece(""), unshown(1, "A")]), kit("K", [unshown(1, "A")]))
  expect printed(Figure(1, [seen]), "")[0] == "1 K ×1 Includes ref 2."
  expect printed(Figure(4, [seen, every_row([hidden])]), "")[0]
    == "1 K ×5 Includes ref 2. Quantity includes 4 not shown."
}

test "renumbering puts the parts with no balloon last, in order as text" {
  hidden = kit("K-90", [unshown(1, "K-430"), unshown(1, "Z")])
  var figure = Figure(1, [hidden, unshown(1, "A"), piece("Y"), piece("Z"), piece("X")])

  // Another tab may have changed the job since the balloons were read.
  figure.apply(:renumber([part("Z"), part("K-90"), part("GONE"), part("X")]))
  expect lines(figure, Map()).map(line => "{line.callout} {line.part}")
    == ["1 Z", "2 X", "3 Y", "4 A", "5 K-430", "6 K-90"]
}

// Multiplies along the way from the kit down to each thing in it, and writes the sentence by hand.
fn modeled_includes(figure: Figure, holder: Group) -> Text {
  var counts = Map<Int, Int>()
  for node in assembly.flattened(holder.members) {
    callout = figure.callout(node.number() else continue) else panic("no callout")
    var count: Int = if node is :piece(it) { it.unshown_count else 1 } else { 1 }
    for group in assembly.path_to(holder.members, node.item()) else [] {
      if group.kind == :every_row { count *= figure.rows }
      if group.kind is :repeated(times) { count *= times }
    }

    counts.get_or_insert(callout, 0) += count
  }

  refs =
    counts.keys().sorted().map(it => if counts[it] == 1 { "{it}" } else { "{it} (×{counts[it]})" })
  match refs.size {
    0 => ""
    1 => " ref {refs[0]}."
    else => " refs {refs.join(", ")}."
  }
}

test "a kit's remark has the refs and counts of what's in it, and no other part's has" (
  edits: Edits,
) {
  figure = figures.edited(edits)
  for line in lines(figure, Map()) {
    holder = assembly.groups(figure.nodes).first_where(group => group.kind == :kit(line.part))
    whole = remarks(figure, line)
    text = whole.cut_text(if line.has_balloon { " Quantity includes" } else { " Not shown." }).0
    expect (text.cut_text("Includes").1 else "")
      == (holder.map(group => modeled_includes(figure, group)) else "")
  }
}

type Part = a | b

// What a kit cell may say, and what README.md says that it means.
type Meaning = alone | which_kit | in_kit

table KitCell    | text: Str | meaning: Meaning {
  empty          | ""        | :alone
  hyphen         | "-"       | :alone
  not_applicable | "N/A"     | :alone
  no             | "No"      | :alone
  n              | "N"       | :alone
  none_word      | "None"    | :alone
  false_word     | "False"   | :alone
  yes            | "Yes"     | :which_kit
  y              | "Y"       | :which_kit
  x              | "X"       | :which_kit
  true_word      | "True"    | :which_kit
  number         | "KT-430"  | :in_kit
  like_no        | "No-1"    | :in_kit
  like_yes       | "X1"      | :in_kit
  unknown_word   | "NA"      | :in_kit
}

type Rows = List<(Part, KitCell)> where it.size <= 4

test "a loose part is sold alone unless one of its lines names a kit" (rows: Rows) {
  var text = "Part,Qty,Kit"
  for (name, cell) in rows {
    typed = sim.one_of(["{cell.text}", cell.text.upper_ascii(), " {cell.text.lower_ascii()} "])
    text.add("\n{name.name},1,{typed}")
  }

  unclear = rows.find_where(((_, cell)) => cell.meaning == :which_kit)
  list = parts_list.parse(text) catch refusal {
    expect unclear is some(at) and refusal.message.starts_with("Line {at + 2}: ")
    return
  }

  expect unclear is none
  for line in lines(Figure(1, [piece("A"), piece("B")]), list) {
    named = rows
      .filter(((name, cell)) => part(name.name) == line.part and cell.meaning == :in_kit)
      .map(((_, cell)) => part(cell.text))
    expect (line.sale is :alone(_)) == named.is_empty()
    expect Set.of(line.sale.kits()) == Set.of(named)
  }
}
