import ./builders { part }

fn parts(text: Str) -> List<PartNumber> { text.words().map(word => part(word)) }

fn numbers(callouts: Callouts, text: Str) -> List<Int?> {
  parts(text).map(number => callouts.number_of(number))
}

test "parts are numbered as they come, and a repeat takes no new number" {
  expect numbers(Callouts {}.following(parts("B A B C A")), "A B C D") == [2, 1, 3, none]
}

test "a part that leaves frees its number for the next, and the others keep theirs" {
  fewer = Callouts {}.following(parts("A B C D")).following(parts("D B"))
  expect numbers(fewer, "A B C D") == [none, 2, none, 4]
  expect numbers(fewer.following(parts("D X B Y Z")), "X B Y D Z") == [1, 2, 3, 4, 5]
}

test "a typed callout frees the old one, and newcomers go around it" {
  var callouts = Callouts {}.following(parts("A B"))
  callouts.set(part("A"), 4)
  expect numbers(callouts.following(parts("A B X Y Z")), "X B Y A Z") == [1, 2, 3, 4, 5]
}

test "only a whole number from 1 to 999 can be typed" {
  expect ["1", "999", " 120 ", "012"].map(typed_callout) == [1, 999, 120, 12]
  text = each("0", "1000", "1.5", "12A", "", " ", "-3", "+3", "1e2", "1 2", "99999999999999999999")
  expect typed_callout(text) is none
}
