// What tonight's result would mean for the promises.
import ./best_of_seven { GameNumber, Side, certain_games }
import ./book { Book }
import ./planner { Standing }

// The lists have a sponsor's name for each promise.
pub data Stakes {
  ends_series: Bool,
  newly_certain_game: Int?,
  made_safe: List<Text>,
  left_short: List<Text>,
}

// This supposes that the rest of tonight's list airs first.
pub fn Stakes.new(book: Book, tonight: GameNumber, winner: Side) -> Stakes {
  winners = book.winners + [winner]
  owed = book.entries.map(entry => Size(entry.owed - entry.planned_in(tonight)))
  standings = planner.plan(winners, book.free, owed).map(placement => placement.standing)
  certain = certain_games(winners)
  Stakes {
    ends_series: best_of_seven.is_over(winners),
    newly_certain_game: if certain > certain_games(book.winners) { certain } else { none },
    made_safe: sponsors_who_become(:safe, book, standings),
    left_short: sponsors_who_become(:short, book, standings),
  }
}

fn sponsors_who_become(standing: Standing, book: Book, later: [Standing]) -> List<Text> {
  var sponsors = List<Text>()
  for i, entry in book.entries {
    if later[i] == standing and entry.placement.standing != standing {
      sponsors.push(entry.sponsor)
    }
  }

  sponsors
}
