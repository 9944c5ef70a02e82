// Fits the mentions that are owed into the games that are left, oldest promise first.
import ./best_of_seven { GameNumber, Side, certain_games, is_over, most_games }

// A count of mentions or of slots for each game, with Game 1's at index 0.
pub type PerGame = [Size; most_games]

pub table Standing | label: Str {
  settled          | "Delivered"  // Nothing is owed.
  safe             | "Safe"       // All that's owed fits into certain games.
  at_risk          | "At risk"    // It fits, but needs a game that may not be played.
  no_room          | "No room"    // It wouldn't fit even if the series went to seven.
  short            | "Short"      // The series is over, and something is still owed.
}

// Where one promise's remaining mentions go. `certain` is how many of them are in certain games.
pub data Placement { by_game: PerGame, certain: Int, unplaced: Size, standing: Standing }

// `free` is the slots that haven't been used in each game, and `owed` is what's left of each
// promise, oldest first. The result has a placement for each promise, in the same order.
pub fn plan(winners: [Side], free: PerGame, owed: [Size]) -> List<Placement> {
  claim result.size == owed.size

  // No mention is lost or made up.
  claim every i, it in result { it.by_game.sum() + it.unplaced == owed[i] }

  // No slot goes to two mentions.
  claim every game in 0..7 { result.sum(it => it.by_game[game]) <= free[game] }

  // Nothing is planned for a game that has ended, or once the series has.
  claim every it in result {
    every game in 0..7 {
      if game < winners.size or is_over(winners) { it.by_game[game] == 0 }
    }
  }

  // A promise is safe exactly when something is owed, and all of that is in certain games.
  claim every i, it in result {
    (it.standing is :safe) == (owed[i] > 0 and it.is_done_within(certain_games(winners)))
  }

  // Each of the other standings is given exactly when it's true, too.
  claim every i, it in result { it.has_true_standing(winners, owed[i]) }

  // A mention only waits past a game that its own promise and older ones have filled.
  claim every i, it in result {
    every game in winners.size..7 {
      if not is_over(winners) and not it.is_done_within(game + 1) {
        result[..i + 1].sum(older => older.by_game[game]) == free[game]
      }
    }
  }

  // A promise's placement follows from what it's owed and how many mentions are ahead of it.
  claim every i, it in result { it.is_in_line(winners, free, owed[..i].sum(), owed[i]) }

  // So it's safe exactly when the certain games have room for it and for all the older ones.
  claim every i, it in result {
    (it.standing is :safe)
      == (owed[i] > 0
        and owed[..i].sum() + owed[i] <= slots_within(winners, free, certain_games(winners)))
  }

  var room = usable_slots(winners, free), placements = List<Placement>()
  spec usable = room
  for i, mentions in owed {
    invariant every games in 0..=7 {
      within(room, games) == max(0, slots_within(winners, free, games) - owed[..i].sum())
    }

    invariant every game in 0..7 {
      placements.sum(it => it.by_game[game]) + room[game] == usable[game]
    }

    placements.push(place(winners, edit room, mentions))
  }

  placements
}

// The harm that must never happen: a sponsor is told that they're safe, and then the series ends
// before a game that one of their mentions was waiting for.
pub proof fn safe_promises_outlast_any_ending(
  whole_series: [Side],
  played: Size,
  free: PerGame,
  owed: [Size],
) {
  require is_over(whole_series) and played <= whole_series.size
  claim every it in plan(whole_series[..played], free, owed) {
    if it.standing is :safe { it.is_done_within(whole_series.size) }
  }

  // Safe mentions are in certain games, and every ending has those.
  best_of_seven.certain_games_are_played(whole_series, played)
}

// Lay the usable slots out in a row, earliest first. Older promises take the first `ahead` of them,
// and this one takes the next `owed`, as far as the row goes. That leaves just one placement.
pub spec fn Placement.is_in_line(
  self,
  winners: [Side],
  free: PerGame,
  ahead: Int,
  owed: Int,
) -> Bool {
  @by_game.sum() + @unplaced == owed
    and @certain == within(@by_game, certain_games(winners))
    and @has_true_standing(winners, owed)
    and (every games in 0..=7 {
      within(@by_game, games) == min(owed, max(0, slots_within(winners, free, games) - ahead))
    })
}

// How many slots can still be used, up to the end of this many games.
pub spec fn slots_within(winners: [Side], free: PerGame, games: Int) -> Int {
  if is_over(winners) or games <= winners.size { return 0 }
  within(free, games) - within(free, winners.size)
}

// The total for this many games, from Game 1 on.
pub spec fn within(counts: PerGame, games: Int) -> Int { counts[..min(max(games, 0), 7)].sum() }

pub spec fn Placement.has_true_standing(self, winners: [Side], owed: Int) -> Bool {
  (@standing is :settled) == (owed == 0)
    and (@standing is :safe) == (owed > 0 and @is_done_within(certain_games(winners)))
    and (@standing is :at_risk) == (@unplaced == 0 and not @is_done_within(certain_games(winners)))
    and (@standing is :no_room) == (@unplaced > 0 and not is_over(winners))
    and (@standing is :short) == (@unplaced > 0 and is_over(winners))
}

pub spec fn Placement.is_done_within(self, games: Int) -> Bool {
  @unplaced == 0 and (every game in 0..7 { game < games or @by_game[game] == 0 })
}

// A free slot is no use in a game that has ended, or that will never be played.
fn usable_slots(winners: [Side], free: PerGame) -> PerGame {
  claim every game in 0..7 {
    result[game] == if game < winners.size or is_over(winners) { 0 } else { free[game] }
  }

  var room = free
  for game in 0..most_games {
    if game < winners.size or is_over(winners) { room[game] = 0 }
  }

  room
}

// Takes the earliest slots out of `room`.
fn place(winners: [Side], edit room: PerGame, owed: Size) -> Placement {
  claim result.by_game.sum() + result.unplaced == owed
  claim every game in 0..7 { room[game] + result.by_game[game] == (old room)[game] }
  claim every game in 0..7 { room[game] == 0 or result.is_done_within(game + 1) }
  claim every games in 0..=7 {
    within(result.by_game, games) == min(owed, within(old room, games))
  }

  claim every games in 0..=7 {
    within(room, games) == max(0, within(old room, games) - owed)
  }

  claim result.certain == within(result.by_game, certain_games(winners))
  claim result.has_true_standing(winners, owed)

  var by_game: PerGame = [0; most_games], unplaced = owed, games_needed = 0
  for game in 0..most_games {
    taken = min(unplaced, room[game])
    by_game[game] = taken
    room[game] -= taken
    unplaced -= taken
    if taken > 0 { games_needed = game + 1 }
  }

  certain = by_game[..min(certain_games(winners), most_games)].sum()
  Placement { by_game, certain, unplaced, standing: standing(winners, games_needed, unplaced) }
}

fn standing(winners: [Side], games_needed: Int, unplaced: Size) -> Standing {
  if unplaced > 0 {
    return if is_over(winners) { :short } else { :no_room }
  }

  if games_needed == 0 { return :settled }
  if games_needed <= certain_games(winners) { :safe } else { :at_risk }
}

// The last game that has one of the promise's mentions.
pub fn Placement.last_game(self) -> GameNumber? {
  claim if result is some(game) { @by_game[game - 1] > 0 }
  claim every later in (result else 0)..7 { @by_game[later] == 0 }

  GameNumber.of((try @by_game.find_last_where(mentions => mentions > 0)) + 1)
}
