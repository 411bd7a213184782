// Reads what the player types.
import ./cliff { Slope, Spot, Town }
import ./track { Extension, Grade, SpurColumns }
import ./traffic { Percent }
import ./train { Engine }

pub type Count = Size where it >= 1

pub type Command =
  | map
  | survey(Slope)
  | extend(Extension)
  | undo(Count)
  | undo_all
  | plan
  | engines
  | buy(Engine)
  | sell(Int)
  | supply(Percent, engine_number: Int?)
  | fill(is_on: Bool)
  | contracts
  | accept(Int)
  | forecast
  | next(Count)
  | report
  | rules
  | help
  | quit

pub table Verb | usage: Str                | purpose: Str {
  map          | "map"                     | "show the cliff face"
  survey       | "survey SLOPE"            | "survey a slope, from 1 to 12, so that track can cross it"
  lay          | "lay COUNT GRADE"         | "plan lengths straight on, at a grade from 0 to 6%"
  to           | "to TOWN, to COLUMN FEET" | "plan an even climb to a town, or to a spot such as K 1200"
  spur         | "spur COLUMNS"            | "plan a switchback, with a spur of 1 to 4 columns"
  undo         | "undo [COUNT or all]"     | "drop pieces from the end of the plan"
  plan         | "plan"                    | "show the plan, and the trains that it would allow"
  engines      | "engines"                 | "show the engines for sale, and your own"
  buy          | "buy KIND"                | "buy a tank, a mogul or a mallet"
  sell         | "sell ENGINE"             | "sell an engine, by its number in the shed"
  supply       | "supply PERCENT [ENGINE]" | "give supplies first call on 0 to 100% of the hours"
  fill         | "fill on, fill off"       | "choose whether supply trains fill up for the pieces that follow"
  contracts    | "contracts"               | "list the contracts, and the engines that could take each"
  accept       | "accept NUMBER"           | "take on an open contract, with a quarter of its fee paid now"
  forecast     | "forecast"                | "show what this season would bring, without playing it"
  next         | "next [COUNT]"            | "play one season, or several"
  report       | "report"                  | "show progress, the books, and what limits each train"
  rules        | "rules"                   | "explain the game"
  help         | "help"                    | "list the commands"
  quit         | "quit"                    | "give up"
}

pub type Mistake = unknown | misused(Verb)

fn parse_count(word: Str) -> Count? { Count.of(try word.to_int()) }

fn parse_percent(word: Str) -> Percent? { Percent.of(try word.trim_suffix("%").to_int()) }

fn parse_spot(column_word: Str, height_word: Str) -> Spot? {
  [letter] = column_word.bytes else return none
  column = Int(letter) - Int('a')
  if not (0 <= column < cliff.column_count) { return none }
  Spot { column, height: try height_word.to_int() }
}

fn parse_arguments(verb: Verb, words: [Str]) -> Command? {
  match (verb, words) {
    (:map, []) => :map
    (:survey, [slope]) => :survey(try Slope.of(try slope.to_int()))
    (:lay, [count, grade]) =>
      :extend(:lay(try parse_count(count), try Grade.of(try parse_percent(grade))))
    (:to, [town]) => :extend(:to_town(try Town.from_name(town)))
    (:to, [column, height]) => :extend(:to_spot(try parse_spot(column, height)))
    (:spur, [columns]) => :extend(:spur(try SpurColumns.of(try columns.to_int())))
    (:undo, []) => :undo(1)
    (:undo, ["all"]) => :undo_all
    (:undo, [count]) => :undo(try parse_count(count))
    (:plan, []) => :plan
    (:engines, []) => :engines
    (:buy, [kind]) => :buy(try Engine.from_name(kind))
    (:sell, [number]) => :sell(try number.to_int())
    (:supply, [share]) => :supply(try parse_percent(share), none)
    (:supply, [share, number]) => :supply(try parse_percent(share), try number.to_int())
    (:fill, ["on"]) => :fill(true)
    (:fill, ["off"]) => :fill(false)
    (:contracts, []) => :contracts
    (:accept, [number]) => :accept(try number.to_int())
    (:forecast, []) => :forecast
    (:next, []) => :next(1)
    (:next, [count]) => :next(try parse_count(count))
    (:report, []) => :report
    (:rules, []) => :rules
    (:help, _) => :help
    (:quit, []) => :quit
    else => none
  }
}

// Returns none for a blank line.
pub fn parse(typed: Str) -> Command? {
  lowered = typed.lower_ascii()
  words = lowered.words().list()
  verb = Verb.from_name(try words.first()) else fail Mistake.unknown
  parse_arguments(verb, words[1..]) else fail Mistake.misused(verb)
}
