import ./best_of_seven { series_of }

const two_each: PerGame = [2; 7]

pub const no_limits: GameLimits = [none; 7]

// Each is to a different sponsor, named by its place in line, and has no limit.
pub fn plain_demands(owed: [Size]) -> List<Demand> {
  List.filled_by(owed.size, i => Demand { sponsor_key: "{i + 1}", owed: owed[i] })
}

fn plain_plan(winners: [Side], free: PerGame, owed: [Size]) -> List<Placement> {
  plan(winners, free, no_limits, plain_demands(owed))
}

fn standings(games: Str, free: PerGame, owed: [Size]) -> Text {
  plain_plan(series_of(games), free, owed).map(it => it.standing.name).join(" ")
}

test "the oldest promise gets the earliest slots, around a game that has none" {
  placements = plain_plan([], [2, 0, 3, 1, 2, 2, 2], [3, 4, 9])
  expect placements[0].by_game == [2, 0, 1, 0, 0, 0, 0]
  expect placements[1].by_game == [0, 0, 2, 1, 1, 0, 0]
  expect placements[1].last_game() == 5 and placements[1].certain == 3
  expect placements[2].by_game == [0, 0, 0, 0, 1, 2, 2] and placements[2].unplaced == 4
}

// The last certain slot is safe, and the one after it isn't.
expect standings("", two_each, [7, 1, 1, 5, 1]) == "safe safe at_risk at_risk no_room"

// A small new promise doesn't get ahead of an old one, even if that can never be kept.
expect standings("", two_each, [15, 1]) == "no_room no_room"

// A win for the team that's behind makes one more game certain.
expect standings("11", two_each, [6]) == "at_risk" and standings("12", two_each, [6]) == "safe"
expect standings("1111", two_each, [0, 1]) == "settled short"
expect standings("121212", two_each, [2, 1]) == "safe no_room"
expect standings("", [0; 7], [0, 1]) == "settled no_room" and standings("", two_each, []) == ""

// ## Limits

const four_each: PerGame = [4; 7]

// A plan such as "2-2-1" is the mentions in Games 1, 2 and 3, with none later.
pub fn in_short(placement: Placement) -> Text {
  games = placement.by_game[..placement.last_game() else 0].map(it => "{it}").join("-")
  "{games} {placement.standing.label}{if placement.is_held_back { ", held back" } else { "" }}"
}

fn plans(limits: GameLimits, demands: [Demand]) -> List<Text> {
  plan([], four_each, limits, demands).map(in_short)
}

fn to(sponsor: Str, owed: Size, most_per_game: Limit? = none, aired: Size = 0) -> Demand {
  Demand { sponsor_key: Text(sponsor), owed, most_per_game, aired: [aired, 0, 0, 0, 0, 0, 0] }
}

// The slots that are passed over go to newer promises, which can be safe while an older one isn't.
expect plans([some(2); 7], [to("acme", 9), to("zest", 3), to("bolt", 2), to("dune", 4)])
  == ["2-2-2-2-1 At risk, held back", "2-1 Safe", "0-1-1 Safe", "0-0-1-2-1 At risk"]

// A sponsor's promises share a game's limit, and each has its own.
expect plans([some(3); 7], [to("cola", 4), to("acme", 1), to("cola", 5)])
  == ["3-1 Safe", "1 Safe", "0-2-3 Safe"]

expect plans(no_limits, [to("cola", 8, most_per_game: 1), to("cola", 5, most_per_game: 2)])
  == ["1-1-1-1-1-1-1 No room, held back", "2-2-1 Safe"]

// The tighter of the two decides, game by game.
expect plans([1, none, 3, 60, 1, 1, 1], [to("acme", 7, most_per_game: 2)]) == ["1-2-2-2 Safe"]

// What has aired counts, even if that's beyond the limit, or was a newer promise's.
expect plans(no_limits, [
  to("a", 3, most_per_game: 2, aired: 1),
  to("b", 1, most_per_game: 1, aired: 3),
]) == ["1-2 Safe", "0-1 Safe"]

expect plans([some(2); 7], [to("cola", 3), to("cola", 0, aired: 1), to("acme", 2, aired: 3)])
  == ["1-2 Safe", " Delivered", "0-2 Safe"]

// An older promise isn't rearranged, though giving up one of Game 1's slots would make both safe.
expect plans(no_limits, [to("acme", 4), to("zest", 4, most_per_game: 1)])
  == ["4 Safe", "0-1-1-1-1 At risk, held back"]

// A limit holds nothing back if it only stops a promise where its mentions or the slots run out.
expect plans(no_limits, [
  to("acme", 16),
  to("zest", 1, most_per_game: 1),
  to("bolt", 99, most_per_game: 4),
]) == ["4-4-4-4 Safe", "0-0-0-0-1 At risk", "0-0-0-0-3-4-4 No room"]

expect plan(series_of("1111"), four_each, no_limits, [to("acme", 3, most_per_game: 1)])
    .map(in_short)
  == [" Short"]

// ## Generated series

pub type Few = Int where 0 <= it <= 6
type Tight = Int where 1 <= it <= 3

pub data Sale { is_cola: Bool, mentions: Few, limit: Tight?, aired: Tight? }
pub data Setup { slots: [Few; 7], limits: [Tight?; 7], sales: List<Sale>, has_limits: Bool }

pub fn Setup.free(self) -> PerGame {
  var free = no_mentions
  for index in 0..7 { free[index] = @slots[index] }
  free
}

pub fn Setup.game_limits(self) -> GameLimits {
  var limits = no_limits
  for index in 0..7 {
    if @has_limits and @limits[index] is some(most) { limits[index] = most }
  }

  limits
}

pub fn Setup.demands(self) -> List<Demand> {
  List.filled_by(@sales.size, i => {
    sale = @sales[i]
    var demand = to(if sale.is_cola { "cola" } else { "{i % 3}" }, sale.mentions)
    if @has_limits and sale.limit is some(most) { demand.most_per_game = most }
    if sale.aired is some(count) { demand.aired[0] = count }
    demand
  })
}

// This is the harm that the plan is there to prevent, and it doesn't ask which games are certain.
test "if each night's list airs, no promise that was ever safe ends up short, whoever wins" (
  setup: Setup,
  luck: [Side; 7],
) {
  var demands = setup.demands(), winners = List<Side>(), called_safe = Set<Int>()
  while not is_over(winners) {
    for i, placement in plan(winners, setup.free(), setup.game_limits(), demands) {
      if placement.standing is :safe { called_safe.add(i) }
      demands[i].owed -= placement.by_game[winners.size]
      demands[i].aired[winners.size] += placement.by_game[winners.size]
    }

    winners.push(luck[winners.size])
  }

  for i in called_safe { expect demands[i].owed == 0 }
}

test "a new promise moves no older one, and a cut makes no safe one unsafe" (setup: Setup) {
  (free, limits, demands) = (setup.free(), setup.game_limits(), setup.demands())
  before = plan([], free, limits, demands)
  expect plan([], free, limits, demands + [to("cola", 6)])[..demands.size] == before
  for cut, demand in demands {
    for owed in 0..demand.owed {
      var smaller = copy demands
      smaller[cut].owed = owed
      for i, after in plan([], free, limits, smaller) {
        if i != cut and before[i].standing is :safe { expect after.standing is :safe }
      }
    }
  }
}
