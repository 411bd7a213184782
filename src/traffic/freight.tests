import ../fixtures {
  Leg, company_after, onward, planned_line, play, quarry, sawmill, surveyed_cliff,
}

test "freight comes only from a town that's joined, and no more than it offers" {
  last_grade = each(2, 3)
  open_track = planned_line([:lengths(6, 2), :lengths(1, last_grade), :lengths(1, 6)]).pieces
  var shifts = one_tank(hours: 200)
  earned = haul_freight(edit shifts, open_track, surveyed_cliff())
  if last_grade == 3 {
    expect loads(shifts[0]) == [7, 7, 2] and earned == 16 * Town.sawmill.rate
  } else {
    expect loads(shifts[0]).is_empty() and earned == 0
  }
}

test "freight goes to the engine that earns most by it" {
  var shifts = one_tank(hours: 200) + [Shift(Assignment { engine: :mogul }, hours: 11)]
  open_track = planned_line([:lengths(6, 2), :lengths(1, 3)]).pieces
  _ = haul_freight(edit shifts, open_track, surveyed_cliff())
  expect loads(shifts[0]) == [4] and loads(shifts[1]) == [12]
}

test "a tie goes to the first engine in the shed, so their order can change the earnings" {
  var firm = company_after(
    "{sawmill}; buy mogul; next; {quarry}{"; next".repeat(7)}; {onward}{"; next".repeat(12)}"
  )
  expect play(edit firm, "report").lines
    .has("Cash £4,211, and bills of £200 a season. The line is open to the plateau.")
  expect play(edit firm, "sell 1; sell 1; buy tank; buy mallet; forecast").lines
    .any(line => line.starts_with("Freight earned £894."))
  expect play(edit firm, "sell 1; buy tank; forecast").lines
    .any(line => line.starts_with("Freight earned £824."))
}

test "a short trip that earns more for each hour goes before a long one that earns more in all" {
  to_sawmill: List<Leg> = [:lengths(6, 2), :lengths(1, 3)]
  to_plateau: List<Leg> = [:lengths(10, 3), :spur(2), :lengths(16, 3), :spur(2), :lengths(9, 3)]
  open_track = planned_line(to_sawmill + to_plateau).pieces

  // A full train earns £63 in 11 hours from the sawmill, or £70 in 49 from the plateau.
  (hours, plateau_trains) = each((49, 0), (81, 0), (82, 1))
  var shifts = one_tank(hours)
  expect haul_freight(edit shifts, open_track, surveyed_cliff()) == 144 + 70 * plateau_trains
  expect shifts[0].trips[..3].all(trip => trip.cargo is :freight(:sawmill))
}
