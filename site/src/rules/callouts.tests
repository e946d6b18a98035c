import ./builders { part }

fn parts(text: Str) -> List<PartNumber> { text.words().map(word => part(word)) }

fn numbers(callouts: Callouts, text: Str) -> List<Int?> {
  parts(text).map(number => callouts.number_of(number))
}

test "parts are numbered as they come, and a repeat takes no new number" {
  expect numbers(Callouts {}.following(parts("B A B C A")), "A B C D") == [2, 1, 3, none]
}

test "a part that leaves frees its number for the next, and the others keep theirs" {
  fewer = Callouts {}.following(parts("A B C D")).following(parts("D B"))
  expect numbers(fewer, "A B C D") == [none, 2, none, 4]
  expect numbers(fewer.following(parts("D X B Y Z")), "X B Y D Z") == [1, 2, 3, 4, 5]
}
