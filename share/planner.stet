// Fits the mentions that are owed into the games that are left, oldest promise first.
part planner_proof

import ./best_of_seven { GameNumber, Side, certain_games, is_over, most_games }

// A count of mentions or of slots for each game, with Game 1's at index 0.
pub type PerGame = [Size; most_games]

// The most mentions that a sponsor or a promise may have in one game.
pub type Limit = Int where 1 <= it <= 60, "Enter a whole number from 1 to 60, or leave it blank."

// Each game's most per sponsor, if it has one.
pub type GameLimits = [Limit?; most_games]

// What the planner needs to know of a promise.
pub data Demand {
  // Promises that have the same key share a game's limit. It's none for a sponsor with no name yet.
  sponsor_key: Text?,
  owed: Size,
  most_per_game: Limit? = none,
  aired: PerGame = [0; most_games],
}

pub table Standing | label: Str {
  settled          | "Delivered"  // Nothing is owed.
  safe             | "Safe"       // All that's owed fits into certain games.
  at_risk          | "At risk"    // It fits, but needs a game that may not be played.
  no_room          | "No room"    // It wouldn't fit even if the series went to seven.
  short            | "Short"      // The series is over, and something is still owed.
}

// Where one promise's remaining mentions go. `certain` is how many of them are in certain games.
pub data Placement {
  by_game: PerGame,
  certain: Int,
  unplaced: Size,
  standing: Standing,
  is_held_back: Bool,  // It's at risk or has no room, and a limit made it pass over a free slot.
}

// `free` is the slots that haven't been used in each game, and `demands` has the oldest promise
// first. The result has a placement for each promise, in the same order.
pub fn plan(
  winners: [Side],
  free: PerGame,
  limits: GameLimits,
  demands: [Demand],
) -> List<Placement> {
  claim is_plan(result, winners, free, limits, demands)

  // No mention is lost or made up.
  claim every i, it in result { it.by_game.sum() + it.unplaced == demands[i].owed }

  // No slot goes to two mentions.
  claim every game in 0..7 { result.sum(it => it.by_game[game]) <= free[game] }

  // Nothing is planned for a game that has ended, or once the series has.
  claim every it in result {
    every game in 0..7 {
      if game < winners.size or is_over(winners) { it.by_game[game] == 0 }
    }
  }

  // A promise is safe exactly when something is owed, and all of that is in certain games.
  claim every i, it in result {
    (it.standing is :safe) == (demands[i].owed > 0 and it.is_done_within(certain_games(winners)))
  }

  // Each of the other standings is given exactly when it's true, too.
  claim every i, it in result { it.has_true_standing(winners, demands[i].owed) }

  var room = usable_slots(winners, free), used = aired_by_sponsor(demands)
  var placements = List<Placement>()
  for i, demand in demands {
    invariant placements.size == i
    invariant every at in 0..i {
      placements[at].is_placed_after(placements[..at], winners, free, limits, demands)
    }

    invariant every game in 0..7 {
      room[game] == slots_left(placements, winners, free, game)
        and placements.sum(it => it.by_game[game]) <= free[game]
    }

    invariant every sponsor: Text? {
      every game in 0..7 {
        (used.get(sponsor) else no_mentions)[game] == used_by(sponsor, demands, placements, game)
      }
    }

    so_far = used.get(demand.sponsor_key) else no_mentions
    placement = place(winners, edit room, demand.owed, allowance(demand, limits, so_far))
    prove placement.is_placed_after(placements, winners, free, limits, demands)
    used[demand.sponsor_key] = plus(so_far, placement.by_game)
    spec older = placements
    placements.push(placement)
    prove placements[..i] == older
  }

  placements
}

// The harm that must never happen: a sponsor is told that they're safe, and then the series ends
// before a game that one of their mentions was waiting for.
pub proof fn safe_promises_outlast_any_ending(
  whole_series: [Side],
  played: Size,
  free: PerGame,
  limits: GameLimits,
  demands: [Demand],
) {
  require is_over(whole_series) and played <= whole_series.size
  claim every it in plan(whole_series[..played], free, limits, demands) {
    if it.standing is :safe { it.is_done_within(whole_series.size) }
  }

  // Safe mentions are in certain games, and every ending has those.
  best_of_seven.certain_games_are_played(whole_series, played)
}

// What `plan` was given, and its placements. The rules below are about those that follow `is_plan`.
pub spec data Plan {
  winners: [Side],
  free: PerGame,
  limits: GameLimits,
  demands: [Demand],
  placements: [Placement],
} where winners.size <= Size.max_items() and demands.size <= Size.max_items()

pub spec fn Plan.is_right(self) -> Bool { is_plan(@placements, @winners, @free, @limits, @demands) }

pub spec fn Plan.has_same_games(self, other: Plan) -> Bool {
  @winners == other.winners and @free == other.free and @limits == other.limits
}

// A new promise moves no older one.
pub proof fn a_sale_moves_nobody(before: Plan, after: Plan, sale: Demand) {
  require before.is_right() and after.is_right() and before.has_same_games(after)
  require after.demands == before.demands + [sale]
    and (every game in 0..7 { sale.aired[game] == 0 })
  claim after.placements[..before.placements.size] == before.placements

  oldest_are_alike(before, after, before.demands.size)
}

// A cut lets other promises move up, and some of them then use more of their sponsor's limit in an
// early game. Even so, it takes none of them out of Safe.
pub proof fn a_cut_undoes_no_sale(before: Plan, after: Plan, cut: Size, owed: Size) {
  require before.is_right() and after.is_right() and before.has_same_games(after)
  require cut < before.demands.size and owed <= before.demands[cut].owed
  require after.demands == before.demands.with_item_at(cut, Demand { ..before.demands[cut], owed })
  claim every i, it in before.placements {
    if i != cut and it.standing is :safe { after.placements[i].standing is :safe }
  }

  // A cut changes nothing that has aired, so the limits start out the same.
  same_airings(before.demands, after.demands, before.demands.size)
  nobody_falls_behind(before, after, min(certain_games(before.winners), 7))
  prove every i, it in before.placements {
    if i != cut and it.standing is :safe { after.placements[i].standing is :safe }
  } by {
    is_safe_when_done(before, i)
    is_safe_when_done(after, i)
  }
}

// Once all of tonight's list has aired, nothing else moves up into tonight's game, even if the
// limits left some of its slots open.
pub proof fn airing_the_list_leaves_none_to_go(before: Plan, after: Plan) {
  require before.is_right() and after.is_right() and before.airs_tonight_as(after)
  claim every i in 0..after.placements.size { after.gets(i, before.winners.size) == 0 }

  spec tonight = before.winners.size
  spec all = before.demands.size
  planned_becomes_aired(before, after, all)

  // Whatever held a promise to its share before is now used up.
  prove every i in 0..all { after.gets(i, tonight) == 0 } by {
    gets_nothing_early(before, i, tonight)
    gets_nothing_early(after, i, tonight)
    one_turn(before, i, tonight)
    one_turn(after, i, tonight)
    turns_only_use_more(before, i + 1, all, tonight)
    turns_only_use_more(after, 0, i, tonight)
  }
}

// `after` plans the same promises, once each mention that this has in tonight's game has aired.
pub spec fn Plan.airs_tonight_as(self, after: Plan) -> Bool {
  tonight = @winners.size
  tonight < 7
    and not is_over(@winners)
    and (after.winners == @winners and after.limits == @limits)
    and after.free[tonight] == @free[tonight] - @placements.sum(it => it.by_game[tonight])
    and after.demands.size == @demands.size == @placements.size
    and (every i, it in after.demands {
      it.sponsor_key == @demands[i].sponsor_key
        and it.most_per_game == @demands[i].most_per_game
        and it.owed == @demands[i].owed - @gets(i, tonight)
        and it.aired[tonight] == @demands[i].aired[tonight] + @gets(i, tonight)
    })
}

// Where nobody has set a limit, each promise takes the slots that follow the older ones'.
pub proof fn without_limits_is_one_line(it: Plan, at: Size) {
  require it.is_right() and it.has_no_limits() and at < it.demands.size

  spec ahead = it.demands[..at].sum(older => older.owed)
  claim it.placements[at].is_in_line(it.winners, it.free, ahead, it.demands[at].owed)
  claim not it.placements[at].is_held_back

  prove every games in 0..=7 {
    within(it.placements[at].by_game, games)
      == min(it.demands[at].owed, max(0, slots_within(it.winners, it.free, games) - ahead))
  } by {
    oldest_fill_the_line(it, at, games)
    oldest_fill_the_line(it, at + 1, games)
  }
}

pub spec fn Plan.has_no_limits(self) -> Bool {
  (every game in 0..7 { @limits[game] is none })
    and (every it in @demands { it.most_per_game is none })
}

// Lay the usable slots out in a row, earliest first. Older promises take the first `ahead` of them,
// and this one takes the next `owed`, as far as the row goes. That leaves just one placement.
pub spec fn Placement.is_in_line(
  self,
  winners: [Side],
  free: PerGame,
  ahead: Int,
  owed: Int,
) -> Bool {
  @accounts_for(winners, owed)
    and (every games in 0..=7 {
      within(@by_game, games) == min(owed, max(0, slots_within(winners, free, games) - ahead))
    })
}

// Each promise in turn takes all that it can in each game in turn. That leaves just one plan.
pub spec fn is_plan(
  placements: [Placement],
  winners: [Side],
  free: PerGame,
  limits: GameLimits,
  demands: [Demand],
) -> Bool {
  placements.size == demands.size
    and (every i in 0..demands.size {
      placements[i].is_placed_after(placements[..i], winners, free, limits, demands)
    })
}

// This is the placement of the next of the demands, given those of the older ones.
pub spec fn Placement.is_placed_after(
  self,
  older: [Placement],
  winners: [Side],
  free: PerGame,
  limits: GameLimits,
  demands: [Demand],
) -> Bool {
  demand = demands.get(older.size) else return false
  @accounts_for(winners, demand.owed)
    and (every game in 0..7 {
      @by_game[game] == @share(older, winners, free, limits, demands, game)
    })
    and @is_held_back
      == (@standing is :at_risk | :no_room
        and (any game in 0..7 {
          @by_game[game] < @could_take(demand.owed, older, winners, free, game)
        }))
}

// What it takes in a game: all that it could, as far as its own limit and then the game's allow.
pub spec fn Placement.share(
  self,
  older: [Placement],
  winners: [Side],
  free: PerGame,
  limits: GameLimits,
  demands: [Demand],
  game: Int,
) -> Int {
  demand = demands[older.size]
  wanted = @could_take(demand.owed, older, winners, free, game)
  within_its_own = capped(wanted, demand.most_per_game, demand.aired[game])
  capped(within_its_own, limits[game], used_by(demand.sponsor_key, demands, older, game))
}

// What it would take in a game but for the limits: all it has left, as far as slots are free.
pub spec fn Placement.could_take(
  self,
  owed: Int,
  older: [Placement],
  winners: [Side],
  free: PerGame,
  game: Int,
) -> Int {
  min(owed - within(@by_game, game), slots_left(older, winners, free, game))
}

// A game's slots that can still be used, and that none of these placements has.
pub spec fn slots_left(placements: [Placement], winners: [Side], free: PerGame, game: Int) -> Int {
  if is_over(winners) or not (winners.size <= game < 7) { return 0 }
  free[game] - placements.sum(it => it.by_game[game])
}

// How many of those slots one new sponsor could have, up to the end of this many games.
pub spec fn open_to_one_sponsor(
  placements: [Placement],
  winners: [Side],
  free: PerGame,
  limits: GameLimits,
  games: Int,
) -> Int {
  if not (0 < games <= 7) { return 0 }
  open_to_one_sponsor(placements, winners, free, limits, games - 1)
    + capped(slots_left(placements, winners, free, games - 1), limits[games - 1], 0)
}

// As many of `wanted` as a limit allows, when `counted` mentions count toward it already.
pub spec fn capped(wanted: Int, limit: Limit?, counted: Int) -> Int {
  if limit is some(most) { min(wanted, max(0, most - counted)) } else { wanted }
}

// What counts toward a sponsor's limit in a game: what all their promises have aired there, and
// what's theirs by these placements of the oldest promises.
pub spec fn used_by(sponsor: Text?, demands: [Demand], placements: [Placement], game: Int) -> Int {
  claim result >= 0

  if not (0 <= game < 7) or placements.size > demands.size { return 0 }
  if placements.is_empty() { return aired_by(sponsor, demands, game) }
  last = placements.size - 1
  its = if demands[last].sponsor_key == sponsor { placements[last].by_game[game] } else { 0 }
  used_by(sponsor, demands, placements[..last], game) + its
}

pub spec fn aired_by(sponsor: Text?, demands: [Demand], game: Int) -> Int {
  demands.sum(it => if it.sponsor_key == sponsor { it.aired[game] } else { 0 })
}

pub spec fn Placement.accounts_for(self, winners: [Side], owed: Int) -> Bool {
  @by_game.sum() + @unplaced == owed
    and @certain == within(@by_game, certain_games(winners))
    and @has_true_standing(winners, owed)
}

// How many slots can still be used, up to the end of this many games.
pub spec fn slots_within(winners: [Side], free: PerGame, games: Int) -> Int {
  if is_over(winners) or games <= winners.size { return 0 }
  within(free, games) - within(free, winners.size)
}

// The total for this many games, from Game 1 on.
pub spec fn within(counts: PerGame, games: Int) -> Int { counts[..min(max(games, 0), 7)].sum() }

pub spec fn Placement.has_true_standing(self, winners: [Side], owed: Int) -> Bool {
  (@standing is :settled) == (owed == 0)
    and (@standing is :safe) == (owed > 0 and @is_done_within(certain_games(winners)))
    and (@standing is :at_risk) == (@unplaced == 0 and not @is_done_within(certain_games(winners)))
    and (@standing is :no_room) == (@unplaced > 0 and not is_over(winners))
    and (@standing is :short) == (@unplaced > 0 and is_over(winners))
}

pub spec fn Placement.is_done_within(self, games: Int) -> Bool {
  @unplaced == 0 and (every game in 0..7 { game < games or @by_game[game] == 0 })
}

// A free slot is no use in a game that has ended, or that will never be played.
fn usable_slots(winners: [Side], free: PerGame) -> PerGame {
  claim every game in 0..7 {
    result[game] == if game < winners.size or is_over(winners) { 0 } else { free[game] }
  }

  var room = free
  for game in 0..most_games {
    if game < winners.size or is_over(winners) { room[game] = 0 }
  }

  room
}

const no_mentions: PerGame = [0; most_games]

fn plus(some_mentions: PerGame, more: PerGame) -> PerGame {
  claim every game in 0..7 { result[game] == some_mentions[game] + more[game] }

  var total = some_mentions
  for game in 0..most_games { total[game] += more[game] }
  total
}

fn aired_by_sponsor(demands: [Demand]) -> Map<Text?, PerGame> {
  claim every sponsor: Text? {
    every game in 0..7 {
      (result.get(sponsor) else no_mentions)[game] == aired_by(sponsor, demands, game)
    }
  }

  var aired = Map<Text?, PerGame>()
  for i, demand in demands {
    invariant every sponsor: Text? {
      every game in 0..7 {
        (aired.get(sponsor) else no_mentions)[game] == aired_by(sponsor, demands[..i], game)
      }
    }

    aired[demand.sponsor_key] = plus(aired.get(demand.sponsor_key) else no_mentions, demand.aired)
  }

  aired
}

// The most that both limits let a promise add to each game, if its sponsor has `used` there.
fn allowance(demand: Demand, limits: GameLimits, used: PerGame) -> PerGame {
  claim every game in 0..7 {
    within_its_own = capped(demand.owed, demand.most_per_game, demand.aired[game])
    result[game] == capped(within_its_own, limits[game], used[game])
  }

  var allowed: PerGame = [demand.owed; most_games]
  for game in 0..most_games {
    // A producer can log mentions beyond a limit, or lower it to below what has aired.
    if demand.most_per_game is some(most) {
      allowed[game] = min(allowed[game], max(0, most - demand.aired[game]))
    }

    if limits[game] is some(most) {
      allowed[game] = min(allowed[game], max(0, most - used[game]))
    }
  }

  allowed
}

// Takes the earliest slots that are allowed out of `room`.
fn place(winners: [Side], edit room: PerGame, owed: Size, allowed: PerGame) -> Placement {
  claim result.accounts_for(winners, owed)
  claim every game in 0..7 { room[game] + result.by_game[game] == (old room)[game] }
  claim every game in 0..7 {
    result.by_game[game]
      == min(min(owed - within(result.by_game, game), (old room)[game]), allowed[game])
  }

  claim result.is_held_back
    == (result.standing is :at_risk | :no_room
      and (any game in 0..7 {
        result.by_game[game] < min(owed - within(result.by_game, game), (old room)[game])
      }))

  var by_game = no_mentions, unplaced = owed, games_needed = 0, has_passed_over = false
  for game in 0..most_games {
    wanted = min(unplaced, room[game])
    taken = min(wanted, allowed[game])
    by_game[game] = taken
    room[game] -= taken
    unplaced -= taken
    if taken > 0 { games_needed = game + 1 }
    if taken < wanted { has_passed_over = true }
  }

  outcome = standing(winners, games_needed, unplaced)
  Placement {
    by_game,
    certain: by_game[..min(certain_games(winners), most_games)].sum(),
    unplaced,
    standing: outcome,
    is_held_back: has_passed_over and outcome is :at_risk | :no_room,
  }
}

fn standing(winners: [Side], games_needed: Int, unplaced: Size) -> Standing {
  if unplaced > 0 {
    return if is_over(winners) { :short } else { :no_room }
  }

  if games_needed == 0 { return :settled }
  if games_needed <= certain_games(winners) { :safe } else { :at_risk }
}

// The last game that has one of the promise's mentions.
pub fn Placement.last_game(self) -> GameNumber? {
  claim if result is some(game) { @by_game[game - 1] > 0 }
  claim every later in (result else 0)..7 { @by_game[later] == 0 }

  GameNumber.of((try @by_game.find_last_where(mentions => mentions > 0)) + 1)
}
