import ./best_of_seven { series_of }
import ./book { limited_book, sample_book }
import ./planner { Setup }

// Each game has two slots.
fn stakes_after(games: Str, winner: Side, owed: [Size]) -> Stakes {
  Stakes(sample_book(series_of(games), [2; 7], owed), games.size + 1, winner)
}

const no_change = Stakes {
  ends_series: false,
  newly_certain_game: none,
  made_safe: [],
  left_short: [],
}

test "at 3-0, a sweep strands whoever isn't done tonight, and a loss only secures Game 5" {
  owed: [Size] = [1, 0, 2, 1, 1, 9]
  expect stakes_after("111", :first, owed)
    == Stakes { ..no_change, ends_series: true, left_short: ["3", "4", "5", "6"] }
  expect stakes_after("111", :second, owed)
    == Stakes { ..no_change, newly_certain_game: 5, made_safe: ["3", "4"] }
}

test "nothing rides on Game 1, and Game 7 ends the series whoever wins" {
  winner = each(Side.first, Side.second)
  expect stakes_after("", winner, [8, 1, 9]) == no_change
  expect stakes_after("121212", winner, [2, 1])
    == Stakes { ..no_change, ends_series: true, left_short: ["2"] }
}

expect stakes_after("11122", :second, []) == Stakes { ..no_change, newly_certain_game: 7 }

test "each night's forecast comes true once its list has aired" (setup: Setup, luck: [Side; 7]) {
  var free = setup.free(), demands = setup.demands()
  var today = limited_book([], free, setup.game_limits(), demands)
  while best_of_seven.tonight(today.winners) is some(game) {
    forecast = Stakes(today, game, luck[game - 1])
    free[game - 1] -= today.planned_in(game)
    for i, entry in today.entries {
      demands[i].owed -= entry.planned_in(game)
      demands[i].aired[game - 1] += entry.planned_in(game)
    }

    tomorrow = limited_book(today.winners + [luck[game - 1]], free, today.limits, demands)

    safe_already = names_in(today, :safe)
    expect forecast.made_safe == names_in(tomorrow, :safe).filter(it => not safe_already.has(it))
    expect forecast.left_short == names_in(tomorrow, :short)
    today = tomorrow
  }
}

fn names_in(book: Book, standing: Standing) -> List<Text> {
  book.entries.filter(it => it.placement.standing == standing).map(it => it.name)
}
