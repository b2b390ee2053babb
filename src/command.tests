test "a roll can be typed in several ways" {
  expect parse(each("b 12", "B12", "  b\tto 12 ", "b 12!")) == :roll('B', 12)
}

test "any form of a roll can end as a hint's pop does" {
  roll = each("b 12", "B12", "  b\tto 12", "b 12!", "b12!", "b to 12!")
  ending = each(", and let it pop", ",  AND let\tit  Pop ", ",and let it pop")
  expect parse(roll + ending) == :roll('B', 12)
}

test "nothing but a roll can end that way" {
  start = each("", "a", "a to", "7", "wait", "hint", "hint b", "undo", "level", "level 2", "quit")
  expect parse("{start}, and let it pop") is none
}

test "that ending needs its comma right after the spot, all of its words, and no more" {
  ending = each(
    ",",
    ", and let it",
    ", let it pop",
    " and let it pop",
    " , and let it pop",
    "\t,and let it pop",
    ",, and let it pop",
    ", and letit pop",
    ", and let it pop now",
    ", and let it pop.",
    ", and let it pop, and let it pop",
  )

  expect parse("a 6{ending}") is none
}

test "words are commands, and a lone letter asks about a bubble" {
  expect parse("Wait") == :wait
  expect parse("hInT") == :hint(none) and parse("Rescue") == :rescue
  expect parse("level 3") == :level(3)
  expect parse("w") == :ask('W')
  expect parse("") == :look and parse("?") == :help
}

test "a hint can take one letter, and nothing else" {
  expect parse(each("hint b", "HINT B", " Hint \t B ")) == :hint('B')
  expect parse(each("hint 3", "hint ab", "hint a 6", "hint a6", "hint a b", "hintb", "hint é"))
    is none
}

test "anything else isn't understood" {
  expect parse(each("7", "7 b", "b -1", "b 1 2", "bb 1", "é", "é1", "b 99999999999999999999"))
    is none
}

test "no line panics" (line: Text) { _ = parse(line) }
