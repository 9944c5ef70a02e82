// What the results so far say about the rest of a best-of-seven series. A series is known by the
// winner of each game that has been played, in order.

pub const wins_needed = 4
pub const most_games = 7

pub type Side = first | second
pub type GameNumber = Int where 1 <= it <= most_games, "Choose a game from 1 to 7."
pub type Winners = List<Side> where is_possible(it), "No game follows a team's fourth win."

pub table GameStatus | label: Str {
  final              | "Final"
  tonight            | "Up next"
  certain            | "Certain"
  if_necessary       | "If necessary"
  not_needed         | "Not needed"
}

pub fn Side.other(self) -> Side {
  claim result != self

  if self is :first { :second } else { :first }
}

pub fn wins(winners: [Side], side: Side) -> Int { winners.count(winner => winner == side) }

pub fn is_over(winners: [Side]) -> Bool {
  claim result == (any side: Side { winners.count(winner => winner == side) >= 4 })

  wins(winners, :first) >= wins_needed or wins(winners, :second) >= wins_needed
}

pub fn is_possible(winners: [Side]) -> Bool {
  claim result == (every played in 0..winners.size { not is_over(winners[..played]) })

  winners.is_empty() or (winners.size <= most_games and not is_over(winners[..winners.size - 1]))
}

// How many games the series is sure to have, counting those already played. It's shortest if the
// leader wins out, and then has the leader's four wins and whatever the other team has now.
pub fn certain_games(winners: [Side]) -> Int {
  spec shortest = 4 + min(wins(winners, :first), wins(winners, :second))
  claim if is_possible(winners) { result == shortest }

  // A plain list of winners could give both teams four wins, though no series does. The proofs
  // cover such lists too, and use the result to slice the seven games, so it stops at seven.
  min(wins_needed + min(wins(winners, :first), wins(winners, :second)), most_games)
}

// However a series goes on, it can't end before the games that were called certain.
pub proof fn certain_games_are_played(whole_series: [Side], played: Size) {
  require is_over(whole_series) and played <= whole_series.size
  claim certain_games(whole_series[..played]) <= whole_series.size
}

// No game that's bound to be played is left out, since the series can end with the certain ones.
pub proof fn no_later_game_is_certain(winners: Winners) {
  claim any ending: List<Side> {
    is_possible(ending)
      and is_over(ending)
      and ending.size == certain_games(winners)
      and winners.size <= ending.size
      and ending[..winners.size] == winners
  }

  ending = leader_wins_out(winners)
  prove is_possible(ending) and is_over(ending) and ending.size == certain_games(winners)
}

fn leader_wins_out(winners: Winners) -> List<Side> {
  leader: Side = if wins(winners, :first) >= wins(winners, :second) { :first } else { :second }
  winners + List.filled(wins_needed - wins(winners, leader), leader)
}

// The first game that has no result, or none once the series is over.
pub fn tonight(winners: [Side]) -> GameNumber? {
  claim (result is none) == is_over(winners)
  claim if result is some(game) { game == winners.size + 1 }

  if is_over(winners) { none } else { GameNumber.of(winners.size + 1) }
}

// How many games are final or under way. Only those can have had a mention on the air.
pub fn games_reached(winners: [Side]) -> Int {
  // A game is reached once all the games before it have results, unless those ended the series.
  claim if is_possible(winners) {
    every earlier: Size {
      (earlier < result) == (earlier <= winners.size and not is_over(winners[..earlier]))
    }
  }

  tonight(winners) else winners.size
}

pub fn status(winners: [Side], game: GameNumber) -> GameStatus {
  claim (result is :final) == (game <= winners.size)
  claim (result is :not_needed) == (game > winners.size and is_over(winners))
  claim (result is :tonight) == (tonight(winners) == game)
  claim if result is :certain { game <= certain_games(winners) }
  claim (result is :if_necessary) == (game > certain_games(winners) and not is_over(winners))

  if game <= winners.size { return :final }
  if is_over(winners) { return :not_needed }
  if game == winners.size + 1 { return :tonight }
  if game <= certain_games(winners) { :certain } else { :if_necessary }
}

// The chance, from 0 to 1, that a game is played if each one before it is a coin toss.
pub fn chance_of(winners: [Side], game: GameNumber) -> F64 {
  if game <= winners.size { return 1.0 }
  var paths: List<List<Side>> = [winners]
  for _ in winners.size + 1..game {
    paths = paths.flat_map(path => Side.all.map(side => path + [side]))
  }

  F64(paths.count(path => not is_over(path))) / F64(paths.size)
}
