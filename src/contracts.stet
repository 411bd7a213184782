// The contracts that every cliff offers, for loads that can't be split.
import ./cliff { Cliff, Town }
import ./track { Piece }
import ./train { Engine }

// A contract is open from the season in which it `opens` to the one in which it's `due`, counting
// from 1. Each of its trains carries exactly `wagons`.
pub table Contract | opens: Size | due: Size | town: Town | trains: Size | wagons: Size
    | fee: Size {
  one    | 1  | 4  | :sawmill | 4  | 12 | 600
  two    | 3  | 6  | :quarry  | 4  | 9  | 800
  three  | 5  | 8  | :quarry  | 6  | 12 | 1600
  four   | 7  | 10 | :mine    | 8  | 6  | 800
  five   | 9  | 12 | :mine    | 6  | 9  | 1600
  six    | 11 | 14 | :plateau | 20 | 4  | 1600
  seven  | 13 | 16 | :plateau | 10 | 9  | 2400
  eight  | 15 | 18 | :mine    | 10 | 12 | 2800
  nine   | 17 | 20 | :plateau | 12 | 14 | 4000
  ten    | 19 | 22 | :plateau | 30 | 6  | 2800
  eleven | 21 | 24 | :plateau | 10 | 16 | 4800
}

pub fn Contract.number(self) -> Int { Int(self) + 1 }

pub fn numbered(number: Int) -> Contract? {
  Contract.all.first_where(contract => contract.number() == number)
}

pub fn Contract.advance(self) -> Int { @fee / 4 }

// What the last train brings.
pub fn Contract.balance(self) -> Int { @fee - @advance() }

pub fn Contract.forfeit(self) -> Int { @fee / 2 }

// Whether the engine can take a whole load over the route.
pub fn Contract.suits(self, engine: Engine, route: [Piece]) -> Bool {
  @wagons <= engine.limit_on(route).wagons
}

// The route to a contract's town, and the engines that could take a whole load over it.
pub data Prospect { route: [Piece], able: List<Engine> }

// How the load would fare on this track, with these engines. Returns none if the track doesn't join
// the contract's town.
pub fn Contract.prospect(self, face: Cliff, pieces: [Piece], engines: [Engine]) -> Prospect? {
  route = try track.route_to(pieces, face, @town)
  Prospect { route, able: engines.filter(engine => @suits(engine, route)) }
}

// A contract is `in_hand` from its acceptance until it's fulfilled or has failed.
pub type State = coming | open | in_hand | fulfilled | failed | lapsed

pub fn State.is_over(self) -> Bool { self is :fulfilled | :failed | :lapsed }

// A company's record of one contract. `was_accepted` stays true after the contract is over.
data Order { was_accepted: Bool = false, trains_run: Size = 0 }

// A record for each contract, by its position in the table.
pub type Orders { records: [Order; Contract.all.size] = [Order {}; Contract.all.size] }
  claim every contract: Contract {
    order = @records[Int(contract)]
    order.trains_run <= if order.was_accepted { contract.trains } else { 0 }
  }

pub fn Orders.new() -> Orders { Orders {} }

pub fn Orders.was_accepted(self, contract: Contract) -> Bool {
  @records[Int(contract)].was_accepted
}

pub fn Orders.trains_run(self, contract: Contract) -> Size { @records[Int(contract)].trains_run }

pub fn Orders.add(edit self, contract: Contract) {
  // Taking on a contract brings its advance, and no forfeit unless it's already overdue.
  claim if not (old self).was_accepted(contract) {
    @fees_paid() == (old self).fees_paid() + contract.fee / 4
  }

  claim every season_number: Int {
    if season_number <= contract.due {
      @forfeited_before(season_number) == (old self).forfeited_before(season_number)
    }
  }

  @records[Int(contract)].was_accepted = true

  // The sum is easier to follow one contract at a time.
  prove every other: Contract {
    is_new = other == contract and not (old self).was_accepted(contract)
    @paid_for(other) == (old self).paid_for(other) + if is_new { other.fee / 4 } else { 0 }
  }
}

pub fn Orders.count_trains(edit self, contract: Contract, count: Size) {
  proved require @was_accepted(contract) and @trains_run(contract) + count <= contract.trains

  @records[Int(contract)].trains_run += count
}

pub fn Orders.state_of(self, contract: Contract, season_number: Int) -> State {
  claim (result is :fulfilled) == (@trains_run(contract) == contract.trains)
  claim if @was_accepted(contract) and season_number > contract.due {
    result is :fulfilled | :failed
  }

  claim if result is :failed { @was_accepted(contract) and season_number > contract.due }

  if @was_accepted(contract) {
    if @trains_run(contract) == contract.trains { return :fulfilled }
    return if season_number <= contract.due { :in_hand } else { :failed }
  }

  if season_number < contract.opens {
    :coming
  } else if season_number <= contract.due {
    :open
  } else {
    :lapsed
  }
}

fn Orders.stake_in(self, contract: Contract, season_number: Int) -> Int {
  is_short = contract.due == season_number and @state_of(contract, season_number) is :in_hand
  if is_short { contract.forfeit() } else { 0 }
}

// What the season would end by forfeiting, if no more trains ran.
pub fn Orders.at_stake(self, season_number: Int) -> Int {
  claim result >= 0

  Contract.all.sum(contract => @stake_in(contract, season_number))
}

// The same contracts are accepted, and only those that were in hand that season have run more
// trains.
pub spec fn Orders.follows(self, before: Orders, season_number: Int) -> Bool {
  every contract: Contract {
    @was_accepted(contract) == before.was_accepted(contract)
      and (@trains_run(contract) == before.trains_run(contract)
        or (before.was_accepted(contract)
          and season_number <= contract.due
          and before.trains_run(contract) < @trains_run(contract) <= contract.trains))
  }
}

// An accepted contract has paid a quarter of its fee, or all of it once all its trains have run.
spec fn Orders.paid_for(self, contract: Contract) -> Int {
  if not @was_accepted(contract) { return 0 }
  if @trains_run(contract) == contract.trains { contract.fee } else { contract.fee / 4 }
}

// As that season begins, it has forfeited half of its fee if it came due without running them all.
spec fn Orders.forfeited_for(self, contract: Contract, season_number: Int) -> Int {
  is_short = @was_accepted(contract) and @trains_run(contract) != contract.trains
  if is_short and contract.due < season_number { contract.fee / 2 } else { 0 }
}

pub spec fn Orders.fees_paid(self) -> Int { Contract.all.sum(contract => @paid_for(contract)) }

pub spec fn Orders.forfeited_before(self, season_number: Int) -> Int {
  Contract.all.sum(contract => @forfeited_for(contract, season_number))
}

// A season forfeits just what's still at stake after its trains, and undoes no earlier forfeit.
pub proof fn forfeits_add_up(before: Orders, after: Orders, season_number: Int) {
  require after.follows(before, season_number)
  claim after.forfeited_before(season_number + 1)
    == before.forfeited_before(season_number) + after.at_stake(season_number)

  prove every contract: Contract {
    after.forfeited_for(contract, season_number + 1)
      == before.forfeited_for(contract, season_number) + after.stake_in(contract, season_number)
  }
}
