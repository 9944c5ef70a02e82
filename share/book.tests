import ./best_of_seven { series_of }
import ./planner { no_limits, plain_demands }

// The sponsors are named by their places in line too, and each has aired one mention.
pub fn sample_book(winners: [Side], free: PerGame, owed: [Size]) -> Book {
  limited_book(winners, free, no_limits, plain_demands(owed)
    .map(it => Demand { ..it, aired: [1, 0, 0, 0, 0, 0, 0] }))
}

// The promises are named by their places in line, from "1".
pub fn limited_book(winners: [Side], free: PerGame, limits: GameLimits, demands: [Demand]) -> Book {
  var entries = List<Entry>()
  for i, placement in planner.plan(winners, free, limits, demands) {
    Demand { sponsor_key, owed, most_per_game, aired } = demands[i]
    sponsor = sponsor_key else panic("a promise has a sponsor")
    entries.push(Entry {
      id: "promise-{i}",
      place: i + 1,
      sponsor,
      sponsor_key: sponsor,
      name: "{i + 1}",
      script: "",
      seller: "Sam",
      made_at: Moment.epoch(),
      first_sponsor: sponsor,
      first_promised: owed + aired.sum(),
      amendments: [],
      promised: owed + aired.sum(),
      aired: aired.sum(),
      owed,
      most_per_game,
      aired_by_game: aired,
      placement,
      ticket: Ticket {
        series_id: "finals",
        promise_id: "promise-{i}",
        number: 2,
        sponsor,
        tonight: none,
      },
    })
  }

  Book { winners, games: [], free, limits, entries }
}

const uneven: PerGame = [1, 2, 3, 4, 5, 6, 7]

fn room_after(games: Str, owed: [Size]) -> Int {
  sample_book(series_of(games), uneven, owed).safe_to_sell()
}

expect room_after("", []) == 10 and room_after("", [4, 0, 5]) == 1 and room_after("", [11]) == 0

// A game's unused slots aren't for sale once it has ended, and none are once the series has.
expect room_after("11", [2]) == 5 and room_after("12", [2]) == 10
expect room_after("121212", []) == 7 and room_after("1111", []) == 0

test "open slots are counted whatever the limits, and a new sponsor gets what those allow" {
  limits: GameLimits = [none, 1, 1, 3, 1, none, none]
  demands = [Demand { sponsor_key: "cola", owed: 3 }]
  (games, open, for_one) = each(("", 7, 5), ("11", 4, 3), ("12", 9, 4), ("1111", 0, 0))
  book = limited_book(series_of(games), uneven, limits, demands)
  expect (book.open_certain_slots(), book.safe_to_sell()) == (open, for_one)
}

fn tally_after(games: Str, owed: [Size]) -> Tally {
  book = sample_book(series_of(games), uneven, owed)
  Tally(book.entries)
}

expect tally_after("", []) == Tally { aired: 0, certain: 0, uncertain: 0, unplaced: 0 }
expect tally_after("12", [9, 0, 20]) == Tally { aired: 3, certain: 12, uncertain: 13, unplaced: 4 }
expect tally_after("1111", [9, 20]) == Tally { aired: 2, certain: 0, uncertain: 0, unplaced: 29 }

test "a game's list has the promises that aired in it or are still to, and no others" {
  book = sample_book([], uneven, [2, 0, 3])
  expect book.entries_in(1).map(it => it.sponsor) == ["1", "2", "3"]
  expect book.entries_in(2).map(it => it.sponsor) == ["1", "3"] and book.entries_in(4).is_empty()
  expect (book.aired_in(1), book.planned_in(1), book.open_in(1)) == (3, 1, 0)
  expect (book.aired_in(3), book.planned_in(3), book.open_in(3)) == (0, 2, 1)
}
