// The balloons on the drawing: one for each numbered piece, and one for each kit. What has nothing
// drawn gets none.
import ../rules/assembly { Item, PartNumber }
import ../rules/balloons { Spot }
import ../rules/catalog
import ../rules/figure { Figure }
import ../rules/flaws
import ../rules/parts_list { PartsList }
import ./dot
import ./planter

claim planter.pieces.size + flaws.max_groups <= balloons.seat_count

pub data Balloon { item: Item, part: PartNumber, callout: Int, center: Spot, tip: Spot }

pub fn balloons_for(figure: Figure) -> List<Balloon> {
  // Each numbered piece and each kit that can be seen has one balloon, and nothing else has any.
  spec wanted = assembly.all_nodes(figure.nodes)
    .filter(node => node.number() is not none and assembly.shows_something(node))
  claim result.size == wanted.size
  claim every i, balloon in result {
    balloon.item == wanted[i].item() and balloon.part == wanted[i].number()
  }

  claim every part: PartNumber {
    assembly.shows_part(figure.nodes, part) == result.any(balloon => balloon.part == part)
  }

  claim every i, a in result {
    every j, b in result { i == j or balloons.are_apart(a.center, b.center) }
  }

  claim every balloon in result { balloons.is_on_sheet(balloon.center) }
  claim every a in result {
    every b in result { (a.callout == b.callout) == (a.part == b.part) }
  }

  claim every balloon in result { figure.callout(balloon.part) == balloon.callout }

  numbered =
    assembly.flattened(figure.nodes).filter(node => node.number() is not none and node.is_drawn())
  tips = dot.tips(figure, numbered)
  centers = balloons.arrange(tips)
  List.filled_by(numbered.size, i => {
    part = numbered[i].number() else panic("these all have numbers")
    callout = figure.callout(part) else panic("every part of a figure has a callout")
    Balloon { item: numbered[i].item(), part, callout, center: centers[i], tip: tips[i] }
  })
}

// The harm would be a customer hunting for a balloon that isn't there, or told that one isn't.
pub proof fn not_shown_means_no_balloon(figure: Figure, list: PartsList) {
  claim if balloons_for(figure) returns placed and catalog.lines(figure, list) returns lines {
    every line in lines {
      if catalog.remarks(figure, line) returns text {
        text.ends_with("Not shown.") != placed.any(balloon => balloon.callout == line.callout)
      }
    }
  }
}

// The parts as a reader meets them, going clockwise from the top left corner.
pub fn clockwise(placed: [Balloon]) -> List<PartNumber> {
  balloons.seats().filter_map(seat => placed.first_where(balloon => balloon.center == seat)?.part)
}
