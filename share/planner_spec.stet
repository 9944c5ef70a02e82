// What a plan has to be. This is kept apart from the code that makes one, however alike they look,
// so that one slip can't change both.
part of planner

// Each promise in turn takes all that it can in each game in turn. That leaves just one plan.
pub spec fn is_plan(
  placements: [Placement],
  winners: [Side],
  free: PerGame,
  limits: GameLimits,
  demands: [Demand],
) -> Bool {
  placements.size == demands.size
    and (every i in 0..demands.size {
      placements[i].is_placed_after(placements[..i], winners, free, limits, demands)
    })
}

// This is the placement of the next of the demands, given those of the older ones.
pub spec fn Placement.is_placed_after(
  self,
  older: [Placement],
  winners: [Side],
  free: PerGame,
  limits: GameLimits,
  demands: [Demand],
) -> Bool {
  demand = demands.get(older.size) else return false
  @accounts_for(winners, demand.owed)
    and (every index in 0..7 {
      @by_game[index] == @share(older, winners, free, limits, demands, index)
    })
    and @is_held_back
      == (@standing is :at_risk | :no_room
        and (any index in 0..7 {
          @by_game[index] < @could_take(demand.owed, older, winners, free, index)
        }))
}

// What it takes in a game: all that it could, as far as its own limit and then the game's allow.
pub spec fn Placement.share(
  self,
  older: [Placement],
  winners: [Side],
  free: PerGame,
  limits: GameLimits,
  demands: [Demand],
  index: Int,
) -> Int {
  demand = demands[older.size]
  wanted = @could_take(demand.owed, older, winners, free, index)
  within_its_own = capped(wanted, demand.most_per_game, demand.aired[index])
  capped(within_its_own, limits[index], used_by(demand.sponsor_key, demands, older, index))
}

// What it would take in a game but for the limits: all it has left, as far as slots are free.
pub spec fn Placement.could_take(
  self,
  owed: Int,
  older: [Placement],
  winners: [Side],
  free: PerGame,
  index: Int,
) -> Int {
  min(owed - within(@by_game, index), slots_left(older, winners, free, index))
}

// A game's slots that can still be used, and that none of these placements has.
pub spec fn slots_left(placements: [Placement], winners: [Side], free: PerGame, index: Int) -> Int {
  if is_over(winners) or not (winners.size <= index < 7) { return 0 }
  free[index] - placements.sum(it => it.by_game[index])
}

// How many of those slots one new sponsor could have, up to the end of this many games.
pub spec fn open_to_one_sponsor(
  placements: [Placement],
  winners: [Side],
  free: PerGame,
  limits: GameLimits,
  games: Int,
) -> Int {
  if not (0 < games <= 7) { return 0 }
  open_to_one_sponsor(placements, winners, free, limits, games - 1)
    + capped(slots_left(placements, winners, free, games - 1), limits[games - 1], 0)
}

// As many of `wanted` as a limit allows, when `counted` mentions count toward it already.
pub spec fn capped(wanted: Int, limit: Limit?, counted: Int) -> Int {
  if limit is some(most) { min(wanted, max(0, most - counted)) } else { wanted }
}

// What counts toward a sponsor's limit in a game: what all their promises have aired there, and
// what's theirs by these placements of the oldest promises.
pub spec fn used_by(sponsor: Text?, demands: [Demand], placements: [Placement], index: Int) -> Int {
  claim result >= 0

  if not (0 <= index < 7) or placements.size > demands.size { return 0 }
  if placements.is_empty() { return aired_by(sponsor, demands, index) }
  last = placements.size - 1
  its = if demands[last].sponsor_key == sponsor { placements[last].by_game[index] } else { 0 }
  used_by(sponsor, demands, placements[..last], index) + its
}

pub spec fn aired_by(sponsor: Text?, demands: [Demand], index: Int) -> Int {
  demands.sum(it => if it.sponsor_key == sponsor { it.aired[index] } else { 0 })
}

pub spec fn Placement.accounts_for(self, winners: [Side], owed: Int) -> Bool {
  @by_game.sum() + @unplaced == owed
    and @certain == within(@by_game, certain_games(winners))
    and @has_true_standing(winners, owed)
}

// How many slots can still be used, up to the end of this many games.
pub spec fn slots_within(winners: [Side], free: PerGame, games: Int) -> Int {
  if is_over(winners) or games <= winners.size { return 0 }
  within(free, games) - within(free, winners.size)
}

// The total for this many games, from Game 1 on.
pub spec fn within(counts: PerGame, games: Int) -> Int { counts[..min(max(games, 0), 7)].sum() }

pub spec fn Placement.has_true_standing(self, winners: [Side], owed: Int) -> Bool {
  (@standing is :settled) == (owed == 0)
    and (@standing is :safe) == (owed > 0 and @is_done_within(certain_games(winners)))
    and (@standing is :at_risk) == (@unplaced == 0 and not @is_done_within(certain_games(winners)))
    and (@standing is :no_room) == (@unplaced > 0 and not is_over(winners))
    and (@standing is :short) == (@unplaced > 0 and is_over(winners))
}

pub spec fn Placement.is_done_within(self, games: Int) -> Bool {
  @unplaced == 0 and (every index in 0..7 { index < games or @by_game[index] == 0 })
}
