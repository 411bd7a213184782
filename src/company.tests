import ./cliff { Town }
import ./fixtures { sawmill_company }

test "a survey is paid for once" {
  var firm = Company(1)
  firm.survey(2)
  expect firm.survey(2) fails :already_surveyed
  expect firm.cash == capital - survey_price
}

test "the shed holds three engines, which sell for half their price" {
  var firm = Company(1)
  for _ in 0..2 { firm.buy(:mallet) }
  expect firm.buy(:tank) fails :shed_full
  expect firm.sell(each(0, 4)) fails :no_such_engine
  expect firm.sell(2) == :mallet
  expect firm.cash == capital - Engine.mallet.price * 3 / 2
}

test "an idle company can soon buy nothing, and then goes bankrupt" {
  var firm = Company(1)
  while firm.cash >= firm.bills() { _ = firm.play_season() }
  expect firm.ending() is none
  expect firm.buy(:mogul) fails :too_dear(_)
  _ = firm.play_season()
  expect firm.ending() == :bankrupt
}

test "a town sends freight from the season after it's joined" {
  var firm = sawmill_company()
  expect firm.play_season().earned == 0
  expect firm.line.planned().is_empty()
  expect firm.play_season().earned == Town.sawmill.demand * Town.sawmill.rate
}

test "hours that go to supplies are lost to freight" {
  var earner = sawmill_company()
  _ = earner.play_season()
  earner.survey(3)
  for _ in 0..11 { earner.line.plan_length(earner.face, 1) }

  var builder = copy earner
  earner.set_supply_share(1, 0)
  builder.set_supply_share(1, 100)
  expect earner.play_season().earned > builder.play_season().earned
  expect earner.line.finished_count < builder.line.finished_count
}

test "a line that pays its way but stops short loses the concession" {
  var firm = sawmill_company()
  while firm.ending() is none { _ = firm.play_season() }
  expect firm.ending() == :unfinished and firm.seasons_played == concession_seasons
}
