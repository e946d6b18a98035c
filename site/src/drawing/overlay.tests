import ../rules/builders { kit, repeated, unshown }
import ../sample
import ./halo
import ./tag

test "each numbered piece and each kit has a balloon, whose leader ends on it" {
  placed = balloons_for(sample.half_done())
  expect placed.count(it => it.item is :piece(_)) == 44
    and placed.count(it => it.item is :group(_)) == 2
  toolbar = placed.first_where(it => it.part == "FR-100") else panic("no toolbar")
  expect toolbar.tip == Spot { x: 290, y: 130 } and toolbar.center.y == 26
  expect balloons_for(sample.blank()) == []
}

test "the three axle bolts share a callout" {
  bolts = balloons_for(sample.half_done()).filter(it => it.item is :piece(28 | 44 | 47))
  expect bolts.size == 3 and bolts.all(it => it.callout == bolts[0].callout)
}

test "what isn't shown adds no balloon, halo or tag, and moves none" {
  plain = sample.half_done()
  var nodes = copy plain.nodes
  hidden = kit("K", [repeated(2, [unshown(3, "A", id: 48)], id: 20)], id: 21)
  if edit nodes[1] is :group(ends) { ends.members.extend([hidden, unshown(1, "FR-104", id: 49)]) }
  (figure, placed) = (Figure(6, nodes), balloons_for(plain))
  expect balloons_for(figure).map(it => (it.item, it.center, it.tip))
    == placed.map(it => (it.item, it.center, it.tip))
  (halos, plain_halos) = (halo.halos_for(figure), halo.halos_for(plain))
  expect halos.map(it => (it.id, it.path, it.reach))
    == plain_halos.map(it => (it.id, it.path, it.reach))
  expect tag.tags_for(halos, placed).map(it => (it.id, it.box))
    == tag.tags_for(plain_halos, placed).map(it => (it.id, it.box))
}
