import ../sample

test "a halo reaches past those within it" {
  reaches = Map.of(halos_for(sample.half_done()), halo => (halo.group.name, halo.reach))
  expect reaches["Row unit"] > reaches["Opener, each side"] > reaches["Shim stack"]
}

test "a halo stops growing at the fourth level" {
  var figure = sample.blank()
  for _ in 0..5 { figure.apply(:repeat_piece(0, "Set", 2)) }
  expect halos_for(figure).map(halo => halo.reach) == [26.0, 26.0, 20.0, 14.0, 8.0]
}
