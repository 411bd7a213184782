// The company: its money, its engines, and the passing of the seasons.
import ./cliff { Cliff, Slope }
import ./contracts { Contract, Orders, State }
import ./track { Extension, Line }
import ./traffic { Assignment, Percent, Shift }
import ./train { Engine }

pub const capital = 2000
pub const overheads = 120  // Wages and interest, each season.
pub const survey_price = 40
pub const shed_size = 3
pub const concession_seasons = 24

// Each engine can work for `hours` in a season at this time of year.
pub table TimeOfYear | title: Str | hours: Size {
  spring             | "Spring"   | 200
  summer             | "Summer"   | 240
  autumn             | "Autumn"   | 200
  winter             | "Winter"   | 120
}

// A season is known by its number, which counts from 1. Season 1 is a spring.
pub fn time_of_year(season_number: Int) -> TimeOfYear {
  TimeOfYear.all[(season_number - 1) % TimeOfYear.all.size]
}

pub type Refusal =
  | too_dear(price: Int)
  | already_surveyed
  | shed_full
  | no_such_engine
  | no_such_contract
  | not_open_yet(Contract)
  | already_accepted(Contract)
  | lapsed(Contract)

pub type Ending = bankrupt | unfinished | completed

// Totals since the game began. `engines` is net of those that were sold.
pub data Books {
  freight: Int = 0,
  contracts: Int = 0,
  surveys: Int = 0,
  track: Int = 0,
  engines: Int = 0,
  bills: Int = 0,
  forfeits: Int = 0,
}

// What happened in one season.
pub data Outcome {
  season_number: Int,
  finished_before: Size,
  in_hand: List<Contract>,  // As the season began.
  shifts: List<Shift>,
  earned: Int,
  balances: Int,  // From the contracts that were fulfilled.
  spent: Int,
  bills: Int,
  forfeits: Int,
}

pub type Company {
  pub readonly face: Cliff,
  pub readonly line: Line = Line(),
  pub readonly shed: List<Assignment> = [Assignment { engine: :tank }],
  // Whether supply trains also serve the pieces that follow.
  pub readonly is_filling: Bool = false,
  pub readonly orders: Orders = Orders(),
  pub readonly cash: Int = capital,
  pub readonly books: Books = Books {},
  pub readonly seasons_played: Size = 0,
}
  // Every pound is in the books.
  claim @cash + @books.surveys + @books.track + @books.engines + @books.bills + @books.forfeits
    == capital + @books.freight + @books.contracts

  // Each piece that has been begun was paid for once, at its full price, and no other piece was.
  claim @books.track == @line.outlay()

  // Each accepted contract that has come due was either paid in full or forfeited, exactly once.
  claim @books.contracts == @orders.fees_paid()
  claim @books.forfeits == @orders.forfeited_before(@seasons_played + 1)

  // All track is on surveyed ground, and gets its price and its supplies from what's really there.
  claim @line.lies_on(@face)

  claim every method { track.keeps_work(old @line, @line) }

pub fn Company.new(cliff_number: Int) -> Company { Company { face: Cliff(cliff_number) } }

pub fn Company.engines(self) -> List<Engine> { @shed.map(assignment => assignment.engine) }

pub fn Company.bills(self) -> Int {
  overheads + @shed.sum(assignment => assignment.engine.upkeep)
}

// The number of the season that's about to be played.
pub fn Company.season_number(self) -> Int { @seasons_played + 1 }

pub fn Company.state_of(self, contract: Contract) -> State {
  @orders.state_of(contract, @season_number())
}

pub fn Company.contracts_that_are(self, state: State) -> List<Contract> {
  Contract.all.filter(contract => @state_of(contract) == state)
}

pub fn resale_price(engine: Engine) -> Int { engine.price / 2 }

pub fn Company.has_reached_plateau(self) -> Bool {
  track.route_to(@line.finished(), @face, :plateau) is not none
}

// This holds even if the money ran out in the same season, which `ending` puts first.
pub fn Company.has_lost_concession(self) -> Bool {
  @seasons_played >= concession_seasons and not @has_reached_plateau()
}

pub fn Company.is_trading(self) -> Bool { @cash >= 0 and @seasons_played < concession_seasons }

pub fn Company.ending(self) -> Ending? {
  claim (result is none) == (@cash >= 0 and @seasons_played < concession_seasons)
  claim (result is some(:bankrupt)) == (@cash < 0)

  // Only finished track wins the game, however far the plan goes.
  claim if result is some(:completed | :unfinished) {
    (result is some(:completed)) == (track.end_of(@line.finished()).height == cliff.plateau_height)
  }

  if @is_trading() { return none }
  if @cash < 0 { :bankrupt } else if @has_reached_plateau() { :completed } else { :unfinished }
}

pub fn Company.survey(edit self, slope: Slope) {
  claim fails == ((old @face).is_surveyed(slope) or old @cash < survey_price)
  claim @books == Books { ..old @books, surveys: @books.surveys }
  claim if succeeds {
    @face.is_surveyed(slope) and @cash == old @cash - survey_price
  }

  // It pays for that slope alone.
  claim every other: Slope {
    if other != slope { @face.is_surveyed(other) == (old @face).is_surveyed(other) }
  }

  if @face.is_surveyed(slope) { fail Refusal.already_surveyed }
  if survey_price > @cash { fail Refusal.too_dear(survey_price) }
  @cash -= survey_price
  @books.surveys += survey_price
  @face.survey(slope)
}

pub fn Company.extend(edit self, extension: Extension) {
  claim @line.same_progress(old @line)

  @line.extend(@face, extension)
}

pub fn Company.unplan(edit self, count: Size) { @line.unplan(count) }

pub fn Company.buy(edit self, engine: Engine) {
  claim fails == ((old @shed).size == shed_size or old @cash < engine.price)
  claim @books == Books { ..old @books, engines: @books.engines }
  claim if succeeds {
    @shed == old @shed + [Assignment { engine }] and @cash == old @cash - engine.price
  }

  if @shed.size == shed_size { fail Refusal.shed_full }
  if engine.price > @cash { fail Refusal.too_dear(engine.price) }
  @cash -= engine.price
  @books.engines += engine.price
  @shed.push(Assignment { engine })
}

// Engines are numbered from 1.
fn Company.shed_index(self, number: Int) -> Size {
  if not (1 <= number <= @shed.size) { fail Refusal.no_such_engine }
  number - 1
}

pub fn Company.sell(edit self, number: Int) -> Engine {
  claim succeeds == (1 <= number <= (old @shed).size)
  claim @books == Books { ..old @books, engines: @books.engines }
  claim if succeeds {
    result == (old @shed)[number - 1].engine
      and @shed == (old @shed).without(number - 1)
      and 2 * (@cash - old @cash) == result.price
  }

  engine = @shed.remove(@shed_index(number)).engine
  @cash += resale_price(engine)
  @books.engines -= resale_price(engine)
  engine
}

pub fn Company.set_supply_share(edit self, number: Int, share: Percent) {
  @shed[@shed_index(number)].supply_share = share
}

pub fn Company.set_filling(edit self, is_filling: Bool) { @is_filling = is_filling }

pub fn Company.accept(edit self, number: Int) -> Contract {
  claim succeeds
    == (Contract.all.get(number - 1) is some(asked)
      and not (old @orders).was_accepted(asked)
      and asked.opens <= @seasons_played + 1 <= asked.due)
  claim @books == Books { ..old @books, contracts: @books.contracts }
  claim if succeeds {
    result == Contract.all[number - 1] and 4 * (@cash - old @cash) == result.fee
  }

  // It takes on that contract alone, and counts no train.
  claim every other: Contract {
    @orders.was_accepted(other)
        == ((old @orders).was_accepted(other) or (succeeds and other.number() == number))
      and @orders.trains_run(other) == (old @orders).trains_run(other)
  }

  contract = contracts.numbered(number) else fail Refusal.no_such_contract
  match @state_of(contract) {
    :open => {}
    :coming => fail Refusal.not_open_yet(contract)
    :in_hand | :fulfilled | :failed => fail Refusal.already_accepted(contract)
    :lapsed => fail Refusal.lapsed(contract)
  }

  @orders.add(contract)
  @cash += contract.advance()
  @books.contracts += contract.advance()
  contract
}

pub fn Company.play_season(edit self) -> Outcome {
  require @is_trading()
  claim @seasons_played == old @seasons_played + 1
  claim @cash
    == old @cash + result.earned + result.balances - result.spent - result.bills - result.forfeits
  claim result.bills == overheads + @shed.sum(assignment => assignment.engine.upkeep)
  claim @books.freight == old @books.freight + result.earned
    and @books.contracts == old @books.contracts + result.balances
    and @books.forfeits == old @books.forfeits + result.forfeits
    and @books.track == old @books.track + result.spent
    and @books.bills == old @books.bills + result.bills

  // The crew never spends money that the season's bills and forfeits need.
  claim if @cash < 0 { result.spent == 0 }

  // Each engine in the shed works one shift, of the season's hours.
  claim result.shifts.size == @shed.size and every s, shift in result.shifts {
    shift.assignment == @shed[s] and shift.hours == time_of_year(old @seasons_played + 1).hours
  }

  // Every train runs from the harbour over finished track, and so is limited by all that it passes.
  // Contracts and freight use only the track that was finished before the season began.
  claim every shift in result.shifts {
    every trip in shift.trips {
      trip.brings_supplies(@line.finished())
        or trip.serves_contract((old @line).finished(), @face)
        or trip.serves_town((old @line).finished(), @face)
    }
  }

  // All the supplies that the line gained were on trips that used the engines' hours.
  claim @line.supplies_received() - (old @line).supplies_received()
    == traffic.carried(result.shifts, :supplies)

  // A contract counts just the whole loads that were hauled for it, after acceptance and in time.
  claim @orders.follows(old @orders, old @seasons_played + 1)
  claim every contract: Contract {
    traffic.carried(result.shifts, :contract(contract))
      == traffic.credited(:contract(contract), old @orders, @orders)
  }

  // With no contract accepted, no train runs for one, and none brings or costs anything.
  claim if (every contract: Contract { not @orders.was_accepted(contract) }) {
    result.balances == 0
      and result.forfeits == 0
      and every contract: Contract { traffic.carried(result.shifts, :contract(contract)) == 0 }
  }

  // It earns just the fares of the freight that was carried, and no town sends more than it offers.
  claim result.earned == traffic.fares(result.shifts)
  claim every town: cliff.Town {
    traffic.carried(result.shifts, :freight(town)) <= town.demand
  }

  season_number = @season_number()
  finished_before = @line.finished_count
  in_hand = @contracts_that_are(:in_hand)
  bills = @bills()
  var shifts = @shed.map(assignment => Shift(assignment, time_of_year(season_number).hours))
  proof traffic.idle_shifts_carry_nothing(shifts)

  // Supplies go first, for their share of the hours. The crew can't count on takings that haven't
  // come yet, and keeps back the forfeit of each contract that's due now, in case it falls short.
  kept_back = @orders.at_stake(season_number)
  first_budget = @cash - bills - kept_back
  var spent =
    traffic.haul_supplies(edit shifts, edit @line, first_budget, :supply_share, @is_filling)

  // Contracts and then freight come next, but not over the track that was just finished.
  open_track = @line.pieces[..finished_before]
  balances = traffic.haul_contracts(edit shifts, edit @orders, season_number, open_track, @face)
  earned = traffic.haul_freight(edit shifts, open_track, @face)

  // A contract that was just fulfilled is no longer at stake. What still is, is lost.
  forfeits = @orders.at_stake(season_number)
  proof contracts.forfeits_add_up(old @orders, @orders, season_number)

  // Supplies go again, so that no hours are wasted. By now the season's takings and debts are
  // known, and the crew may spend all the cash that it would otherwise end with.
  takings = earned + balances
  spare_cash = @cash + takings - spent - bills - forfeits
  spent += traffic.haul_supplies(edit shifts, edit @line, spare_cash, :hours_left, @is_filling)

  @cash += takings - spent - bills - forfeits
  @books.freight += earned
  @books.contracts += balances
  @books.track += spent
  @books.bills += bills
  @books.forfeits += forfeits
  @seasons_played += 1
  Outcome {
    season_number,
    finished_before,
    in_hand,
    shifts,
    earned,
    balances,
    spent,
    bills,
    forfeits,
  }
}
