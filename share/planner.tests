import ./best_of_seven { series_of }

const two_each: PerGame = [2; 7]

fn standings(games: Str, free: PerGame, owed: [Size]) -> Text {
  plan(series_of(games), free, owed).map(it => it.standing.name).join(" ")
}

test "the oldest promise gets the earliest slots, around a game that has none" {
  placements = plan([], [2, 0, 3, 1, 2, 2, 2], [3, 4, 9])
  expect placements[0].by_game == [2, 0, 1, 0, 0, 0, 0]
  expect placements[1].by_game == [0, 0, 2, 1, 1, 0, 0]
  expect placements[1].last_game() == 5 and placements[1].certain == 3
  expect placements[2].by_game == [0, 0, 0, 0, 1, 2, 2] and placements[2].unplaced == 4
}

// The last certain slot is safe, and the one after it isn't.
expect standings("", two_each, [7, 1, 1, 5, 1]) == "safe safe at_risk at_risk no_room"

// A small new promise doesn't get ahead of an old one, even if that can never be kept.
expect standings("", two_each, [15, 1]) == "no_room no_room"

// A win for the team that's behind makes one more game certain.
expect standings("11", two_each, [6]) == "at_risk" and standings("12", two_each, [6]) == "safe"
expect standings("1111", two_each, [0, 1]) == "settled short"
expect standings("121212", two_each, [2, 1]) == "safe no_room"
expect standings("", [0; 7], [0, 1]) == "settled no_room" and standings("", two_each, []) == ""

type Few = Int where 0 <= it <= 6

// This is the harm that the plan is there to prevent, and it doesn't ask which games are certain.
test "if each night's list airs, no promise that was ever safe ends up short, whoever wins" (
  slots: [Few; 7],
  promised: List<Few>,
  luck: [Side; 7],
) {
  var free: PerGame = [0; 7], owed = promised.map(it => Size(it))
  var winners = List<Side>(), called_safe = Set<Int>()
  for game in 0..7 { free[game] = slots[game] }
  while not is_over(winners) {
    for i, placement in plan(winners, free, owed) {
      if placement.standing is :safe { called_safe.add(i) }
      owed[i] -= placement.by_game[winners.size]
    }

    winners.push(luck[winners.size])
  }

  for i in called_safe { expect owed[i] == 0 }
}

test "a new promise moves no older one, and a cut makes no safe one unsafe" (
  promised: List<Few>,
  extra: Few,
) {
  owed = promised.map(it => Size(it))
  alone = plan([], two_each, owed)
  expect plan([], two_each, owed + [extra])[..owed.size] == alone
  for i, crowded in plan([], two_each, [Size(extra)] + owed)[1..] {
    if crowded.standing is :safe { expect alone[i].standing is :safe }
  }
}
