// Helpers for the tests of the three parts.

fn one_tank(hours: Size, supply_share: Percent = 50) -> List<Shift> {
  [Shift(Assignment { engine: :tank, supply_share }, hours)]
}

fn loads(shift: Shift) -> List<Int> { shift.trips.map(trip => trip.train.wagons) }
