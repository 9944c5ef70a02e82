// Reads a series such as "112", in which the first team won twice and then lost.
pub fn series_of(games: Str) -> List<Side> {
  games.bytes.map(game => if game == '1' { Side.first } else { Side.second })
}

// Lists every way that a series can go on to its end, without any of the code that's being tested.
fn endings(so_far: Str) -> List<Text> {
  if so_far.bytes.count(it => it == '1') == 4 or so_far.bytes.count(it => it == '2') == 4 {
    return [so_far]
  }

  endings("{so_far}1") + endings("{so_far}2")
}

test "a game is certain exactly when every ending has it, at each point of each series" {
  expect endings("").size == 70
  for whole in endings("") {
    for played in 0..=whole.size {
      so_far = whole.first_bytes(played)
      shortest = endings(so_far).map(ending => Int(ending.size)).min()
      expect certain_games(series_of(so_far)) == shortest
      expect is_possible(series_of(so_far))
      expect is_over(series_of(so_far)) == (played == whole.size)
      expect games_reached(series_of(so_far)) == min(played + 1, whole.size)
    }

    expect not is_possible(series_of("{whole}1")) and not is_possible(series_of("{whole}2"))
  }
}

fn statuses(games: Str) -> Text {
  List.filled_by(7, i => status(series_of(games), i + 1).name).join(" ")
}

expect statuses("") == "tonight certain certain certain if_necessary if_necessary if_necessary"
expect statuses("121") == "final final final tonight certain if_necessary if_necessary"
expect statuses("22122") == "final final final final final not_needed not_needed"
expect statuses("121212") == "final final final final final final tonight"

expect chance_of([], 4) == 1.0 and chance_of([], 5) == 0.875 and chance_of([], 7) == 0.3125
expect chance_of(series_of("111"), 6) == 0.25
expect chance_of(series_of("1111"), 5) == 0.0
