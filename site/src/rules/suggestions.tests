const text = "Part,Name,Qty\nA-1,Hopper,1\nA-2,Hopper lid,1\nB-1,Closing wheel,1"

test "a search takes numbers and words, and puts the likeliest first" {
  list = parts_list.parse(text)
  expect matching(list, "a- HOP", "Hopper lid") == ["A-2", "A-1"]
  expect matching(list, "", "Wheel") == ["B-1", "A-1", "A-2"]
  expect matching(list, "chain", "Wheel") == []
}

test "there's no guess unless just one part fits" {
  list = parts_list.parse(text)
  expect best_guess(list, "Hopper lid") == "A-2"
  expect best_guess(list, each("Hopper", "Gauge wheel")) is none
}

test "a number that's typed in full comes before a longer one" {
  list = parts_list.parse("Part,Name,Qty\nA-10,Lid,1\nA-1,Pin,1")
  expect matching(list, "a-1", "Lid") == ["A-1", "A-10"]
}
