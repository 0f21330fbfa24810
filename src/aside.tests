test "all the lists count, in any order, and a repeated number counts once" {
  expect parse_lines(["9,3,9", "7", "3"]) == Set.of([3, 7, 9])
  expect parse_lines([]).is_empty()
}

test "a list has nothing but line numbers and commas" {
  bad = each(
    "",
    "3-5",
    "3;5",
    "3 5",
    " 3",
    "+3",
    "-3",
    "03",
    "3.0",
    "1e1",
    "1_0",
    "٣",
    "99999999999999999999",
  )
  list = each("{bad}", "2,{bad}", "{bad},2")
  expect parse_lines(["2", list]) fails NotALineNumber { text: bad }
}
