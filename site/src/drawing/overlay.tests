import ../sample

test "each numbered piece and each kit has a balloon, whose leader ends on it" {
  placed = balloons_for(sample.half_done())
  expect placed.count(it => it.item is :piece(_)) == 44
    and placed.count(it => it.item is :group(_)) == 2
  toolbar = placed.first_where(it => it.part == "FR-100") else panic("no toolbar")
  expect toolbar.tip == Spot { x: 290, y: 130 } and toolbar.center.y == 26
  expect balloons_for(sample.blank()) == []
}

test "the three axle bolts share a callout" {
  bolts = balloons_for(sample.half_done()).filter(it => it.item is :piece(28 | 44 | 47))
  expect bolts.size == 3 and bolts.all(it => it.callout == bolts[0].callout)
}

test "a halo reaches past those within it" {
  reaches = Map.of(halos(sample.half_done()), halo => (halo.group.name, halo.reach))
  expect reaches["Row unit"] > reaches["Opener, each side"] > reaches["Shim stack"]
}
