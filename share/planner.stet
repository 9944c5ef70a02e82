// Fits the mentions that are owed into the games that are left, oldest promise first.
// planner_spec.stet says what a plan has to be, planner_theorems.stet has what follows from that,
// and planner_proof.stet has the steps behind those.
part planner_spec, planner_theorems, planner_proof

import ./best_of_seven { GameNumber, Side, certain_games, is_over, most_games }

// A count of mentions or of slots for each game. Throughout share/, `game` is a game's number, from
// 1, and `index` is its position in one of these, from 0, which is how many games come before it.
pub type PerGame = [Size; most_games]

// The most mentions that a sponsor or a promise may have in one game.
pub type Limit = Int where 1 <= it <= 60, "Enter a whole number from 1 to 60, or leave it blank."

// Each game's most per sponsor, if it has one.
pub type GameLimits = [Limit?; most_games]

// What the planner needs to know of a promise.
pub data Demand {
  // Promises that have the same key share a game's limit. It's none for a sponsor with no name yet.
  sponsor_key: Text?,
  owed: Size,
  most_per_game: Limit? = none,
  aired: PerGame = [0; most_games],
}

pub table Standing | label: Str {
  settled          | "Delivered"  // Nothing is owed.
  safe             | "Safe"       // All that's owed fits into certain games.
  at_risk          | "At risk"    // It fits, but needs a game that may not be played.
  no_room          | "No room"    // It wouldn't fit even if the series went to seven.
  short            | "Short"      // The series is over, and something is still owed.
}

// Where one promise's remaining mentions go. `certain` is how many of them are in certain games.
pub data Placement {
  by_game: PerGame,
  certain: Int,
  unplaced: Size,
  standing: Standing,
  is_held_back: Bool,  // It's at risk or has no room, and a limit made it pass over a free slot.
}

// The last game that has one of the promise's mentions.
pub fn Placement.last_game(self) -> GameNumber? {
  claim if result is some(game) { @by_game[game - 1] > 0 }
  claim every index in (result else 0)..7 { @by_game[index] == 0 }

  GameNumber.of((try @by_game.find_last_where(mentions => mentions > 0)) + 1)
}

// `free` is the slots that haven't been used in each game, and `demands` has the oldest promise
// first. The result has a placement for each promise, in the same order.
pub fn plan(
  winners: [Side],
  free: PerGame,
  limits: GameLimits,
  demands: [Demand],
) -> List<Placement> {
  claim is_plan(result, winners, free, limits, demands)

  // No mention is lost or made up.
  claim every i, it in result { it.by_game.sum() + it.unplaced == demands[i].owed }

  // No slot goes to two mentions.
  claim every index in 0..7 { result.sum(it => it.by_game[index]) <= free[index] }

  // Nothing is planned for a game that has ended, or once the series has.
  claim every it in result {
    every index in 0..7 {
      if index < winners.size or is_over(winners) { it.by_game[index] == 0 }
    }
  }

  // A promise is safe exactly when something is owed, and all of that is in certain games.
  claim every i, it in result {
    (it.standing is :safe) == (demands[i].owed > 0 and it.is_done_within(certain_games(winners)))
  }

  // Each of the other standings is given exactly when it's true, too.
  claim every i, it in result { it.has_true_standing(winners, demands[i].owed) }

  var room = usable_slots(winners, free), used = aired_by_sponsor(demands)
  var placements = List<Placement>()
  for i, demand in demands {
    invariant placements.size == i
    invariant every at in 0..i {
      placements[at].is_placed_after(placements[..at], winners, free, limits, demands)
    }

    invariant every index in 0..7 {
      room[index] == slots_left(placements, winners, free, index)
        and placements.sum(it => it.by_game[index]) <= free[index]
    }

    invariant every sponsor: Text? {
      every index in 0..7 {
        (used.get(sponsor) else no_mentions)[index] == used_by(sponsor, demands, placements, index)
      }
    }

    so_far = used.get(demand.sponsor_key) else no_mentions
    placement = place(winners, edit room, demand.owed, allowance(demand, limits, so_far))
    prove placement.is_placed_after(placements, winners, free, limits, demands)
    used[demand.sponsor_key] = plus(so_far, placement.by_game)
    spec older = placements
    placements.push(placement)
    prove placements[..i] == older
  }

  placements
}

// A free slot is no use in a game that has ended, or that will never be played.
fn usable_slots(winners: [Side], free: PerGame) -> PerGame {
  claim every index in 0..7 {
    result[index] == if index < winners.size or is_over(winners) { 0 } else { free[index] }
  }

  var room = free
  for index in 0..most_games {
    if index < winners.size or is_over(winners) { room[index] = 0 }
  }

  room
}

const no_mentions: PerGame = [0; most_games]

fn plus(some_mentions: PerGame, more: PerGame) -> PerGame {
  claim every index in 0..7 { result[index] == some_mentions[index] + more[index] }

  var total = some_mentions
  for index in 0..most_games { total[index] += more[index] }
  total
}

fn aired_by_sponsor(demands: [Demand]) -> Map<Text?, PerGame> {
  claim every sponsor: Text? {
    every index in 0..7 {
      (result.get(sponsor) else no_mentions)[index] == aired_by(sponsor, demands, index)
    }
  }

  var aired = Map<Text?, PerGame>()
  for i, demand in demands {
    invariant every sponsor: Text? {
      every index in 0..7 {
        (aired.get(sponsor) else no_mentions)[index] == aired_by(sponsor, demands[..i], index)
      }
    }

    aired[demand.sponsor_key] = plus(aired.get(demand.sponsor_key) else no_mentions, demand.aired)
  }

  aired
}

// The most that both limits let a promise add to each game, if its sponsor has `used` there.
fn allowance(demand: Demand, limits: GameLimits, used: PerGame) -> PerGame {
  claim every index in 0..7 {
    within_its_own = capped(demand.owed, demand.most_per_game, demand.aired[index])
    result[index] == capped(within_its_own, limits[index], used[index])
  }

  var allowed: PerGame = [demand.owed; most_games]
  for index in 0..most_games {
    // A producer can log mentions beyond a limit, or lower it to below what has aired.
    if demand.most_per_game is some(most) {
      allowed[index] = min(allowed[index], max(0, most - demand.aired[index]))
    }

    if limits[index] is some(most) {
      allowed[index] = min(allowed[index], max(0, most - used[index]))
    }
  }

  allowed
}

// Takes the earliest slots that are allowed out of `room`.
fn place(winners: [Side], edit room: PerGame, owed: Size, allowed: PerGame) -> Placement {
  claim result.accounts_for(winners, owed)
  claim every index in 0..7 { room[index] + result.by_game[index] == (old room)[index] }
  claim every index in 0..7 {
    result.by_game[index]
      == min(min(owed - within(result.by_game, index), (old room)[index]), allowed[index])
  }

  claim result.is_held_back
    == (result.standing is :at_risk | :no_room
      and (any index in 0..7 {
        result.by_game[index] < min(owed - within(result.by_game, index), (old room)[index])
      }))

  var by_game = no_mentions, unplaced = owed, games_needed = 0, has_passed_over = false
  for index in 0..most_games {
    wanted = min(unplaced, room[index])
    taken = min(wanted, allowed[index])
    by_game[index] = taken
    room[index] -= taken
    unplaced -= taken
    if taken > 0 { games_needed = index + 1 }
    if taken < wanted { has_passed_over = true }
  }

  outcome = standing(winners, games_needed, unplaced)
  Placement {
    by_game,
    certain: by_game[..certain_games(winners)].sum(),
    unplaced,
    standing: outcome,
    is_held_back: has_passed_over and outcome is :at_risk | :no_room,
  }
}

fn standing(winners: [Side], games_needed: Int, unplaced: Size) -> Standing {
  if unplaced > 0 {
    return if is_over(winners) { :short } else { :no_room }
  }

  if games_needed == 0 { return :settled }
  if games_needed <= certain_games(winners) { :safe } else { :at_risk }
}
