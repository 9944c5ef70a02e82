// What tonight's result would mean for the promises.
part stakes_proof

import ./best_of_seven { GameNumber, Side, certain_games, is_over }
import ./book { Book, Entry }
import ./planner { Demand, Placement, Plan, Standing, within }

// The lists have each promise's name.
pub data Stakes {
  ends_series: Bool,
  newly_certain_game: Int?,
  made_safe: List<Text>,
  left_short: List<Text>,
}

// This supposes that the rest of tonight's list airs first.
pub fn Stakes.new(book: Book, tonight: GameNumber, winner: Side) -> Stakes {
  spec later = after_win(book, winner)
  claim result.ends_series == is_over(later)
  claim every game: Int {
    (result.newly_certain_game == game)
      == (certain_games(book.winners) < game <= certain_games(later))
  }

  // The code plans the rest of the series afresh, and these read the answer off today's plan.
  spec is_current = book.is_planned() and best_of_seven.tonight(book.winners) == tonight
  claim if is_current {
    result.made_safe == book.entries.filter(it => is_made_safe(it, later)).map(it => it.name)
  }

  claim if is_current {
    result.left_short
      == book.entries.filter(it => is_left_short(it, tonight, later)).map(it => it.name)
  }

  winners = after_win(book, winner)
  demands = book.entries.map(it => Demand { ..it.demand(), owed: it.owed - it.planned_in(tonight) })
  placements = planner.plan(winners, book.free, book.limits, demands)
  standings = placements.map(placement => placement.standing)
  prove if is_current {
    lists_agree(book, tonight, winners, standings, book.entries.size)
  } by {
    replanning_agrees(book, tonight, Plan { ..book.plan(), winners, demands, placements })
    same_names(book, tonight, winners, standings, book.entries.size)
  }

  certain = certain_games(winners)
  Stakes {
    ends_series: is_over(winners),
    newly_certain_game: if certain > certain_games(book.winners) { certain } else { none },
    made_safe: names_that_become(:safe, book, standings),
    left_short: names_that_become(:short, book, standings),
  }
}

fn after_win(book: Book, winner: Side) -> List<Side> {
  claim result.last() == winner and result[..result.size - 1] == book.winners

  book.winners + [winner]
}

// It's at risk now, and every game that it needs would be certain.
spec fn is_made_safe(entry: Entry, later: [Side]) -> Bool {
  entry.placement.standing is :at_risk and entry.placement.is_done_within(certain_games(later))
}

// The series would end, and tonight's list doesn't have all that's owed.
spec fn is_left_short(entry: Entry, tonight: GameNumber, later: [Side]) -> Bool {
  is_over(later) and entry.owed > entry.placement.by_game[tonight - 1]
}

fn names_that_become(standing: Standing, book: Book, later: [Standing]) -> List<Text> {
  claim result == oldest_that_become(standing, book, later, book.entries.size)

  var names = List<Text>()
  for i, entry in book.entries {
    if later[i] == standing and entry.placement.standing != standing { names.push(entry.name) }
  }

  names
}
