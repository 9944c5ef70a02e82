// When each game is, how many mentions fit in it, and how many of those one sponsor may have.
import calls { Edit }
import time
import server/backend { Tx, User }
import ../share/best_of_seven { GameNumber, most_games }
import ../share/planner { Limit }
import ./access
import ./state { Game, Slots, State }

pub data ScheduledGame {
  key number: GameNumber,
  slots: Slots,
  most_per_sponsor: Limit?,
  date: time.Date?,
}

pub data Schedule { games: List<ScheduledGame> }

fn Schedule.new(db: State, series_id: Str) -> Schedule {
  var games = List<ScheduledGame>()
  for number in 1..=most_games {
    Game { slots, most_per_sponsor, date, .. } = access.game(db, series_id, number)
    games.push(ScheduledGame { number, slots, most_per_sponsor, date })
  }

  Schedule { games }
}

fn Schedule.check_order(self) {
  if @games.map(game => game.number) != [1, 2, 3, 4, 5, 6, 7] {
    fail calls.invalid("A schedule has to list Games 1 to 7, in order.")
  }

  for i, game in @games {
    date = game.date else continue
    if @games[..i].any(earlier => earlier.date is some(other) and other > date) {
      fail calls.invalid("This is before an earlier game.", field: "games[{i}].date")
    }
  }
}

export query of(user: User, db: State, id: Text) -> Schedule {
  access.permit(user.role, :produce)
  Schedule(db, id)
}

export mutation save(edit db: State, edit tx: Tx, id: Text, change: Edit<Schedule>) -> Schedule {
  // Each game is saved with the slots, the limit and the date that the reply shows, and the dates
  // are in order.
  claim if succeeds {
    result.games.size == 7
      and (every i, it in result.games {
        db.games.row((id, i + 1)) is some(saved)
          and saved.slots == it.slots
          and saved.most_per_sponsor == it.most_per_sponsor
          and saved.date == it.date
      })
  }

  claim if succeeds {
    every i, it in result.games {
      every earlier in result.games[..i] {
        if earlier.date is some(first) and it.date is some(second) { first <= second }
      }
    }
  }

  access.permit(tx.role, :produce)
  schedule = change.over(Schedule(db, id))
  schedule.check_order()
  for wanted in schedule.games {
    var game = access.game(db, id, wanted.number)
    if wanted.slots < game.aired {
      field = "games[{wanted.number - 1}].slots"
      fail calls.invalid("This game has already aired {game.aired}.", field: field)
    }

    game.slots = wanted.slots
    game.most_per_sponsor = wanted.most_per_sponsor
    game.date = wanted.date
    db.games.put((id, wanted.number), game)
  }

  schedule
}
