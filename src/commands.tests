test "case, spacing and a percent sign don't matter" {
  expect parse("  LAY 5   3% ") == :extend(:lay(5, 3))
  expect parse("to K 250") == :extend(:to_spot(Spot { column: 10, height: 250 }))
  expect parse("to Quarry") == :extend(:to_town(:quarry))
  expect parse(" ") is none
}

test "some arguments can be left out" {
  expect parse("next") == :next(1) and parse("next 4") == :next(4)
  expect parse("undo") == :undo(1) and parse("undo all") == :undo_all
  expect parse("supply 70") == :supply(70, none) and parse("supply 0 2") == :supply(0, 2)
}

test "an argument that's missing, extra or out of range is a misuse of its command" {
  typed = each(
    "lay 5",
    "lay 0 3",
    "lay 5 7",
    "lay 5 -1",
    "spur 0",
    "spur 5",
    "survey 0",
    "survey 13",
    "to V 100",
    "to é 100",
    "to paris",
    "supply 101",
    "fill",
    "fill 50",
    "fill on 1",
    "fill on off",
    "buy horse",
    "accept",
    "accept one",
    "accept 1 2",
    "undo -1",
    "next 99999999999999999999",
    "quit now",
  )
  expect parse(typed) fails :misused(_)
}

expect parse("dig") fails :unknown
