import ./best_of_seven { series_of }

// The sponsors are named by their places in line, from "1", and each has aired one mention.
pub fn sample_book(winners: [Side], free: PerGame, owed: [Size]) -> Book {
  var entries = List<Entry>()
  for i, placement in planner.plan(winners, free, owed) {
    entries.push(Entry {
      id: "promise-{i}",
      place: i + 1,
      sponsor: "{i + 1}",
      name: "{i + 1}",
      script: "",
      seller: "Sam",
      made_at: Moment.epoch(),
      first_sponsor: "{i + 1}",
      first_promised: owed[i] + 1,
      amendments: [],
      promised: owed[i] + 1,
      aired: 1,
      owed: owed[i],
      aired_by_game: [1, 0, 0, 0, 0, 0, 0],
      placement,
      ticket: Ticket {
        series_id: "finals",
        promise_id: "promise-{i}",
        number: 2,
        sponsor: "{i + 1}",
        tonight: none,
      },
    })
  }

  Book { winners, games: [], free, entries }
}

const uneven: PerGame = [1, 2, 3, 4, 5, 6, 7]

fn room_after(games: Str, owed: [Size]) -> Int {
  sample_book(series_of(games), uneven, owed).safe_to_sell()
}

expect room_after("", []) == 10 and room_after("", [4, 0, 5]) == 1 and room_after("", [11]) == 0

// A game's unused slots aren't for sale once it has ended, and none are once the series has.
expect room_after("11", [2]) == 5 and room_after("12", [2]) == 10
expect room_after("121212", []) == 7 and room_after("1111", []) == 0

fn tally_after(games: Str, owed: [Size]) -> Tally {
  book = sample_book(series_of(games), uneven, owed)
  Tally(book.entries)
}

expect tally_after("", []) == Tally { aired: 0, certain: 0, uncertain: 0, unplaced: 0 }
expect tally_after("12", [9, 0, 20]) == Tally { aired: 3, certain: 12, uncertain: 13, unplaced: 4 }
expect tally_after("1111", [9, 20]) == Tally { aired: 2, certain: 0, uncertain: 0, unplaced: 29 }

test "a game's list has the promises that aired in it or are still to, and no others" {
  book = sample_book([], uneven, [2, 0, 3])
  expect book.entries_in(1).map(it => it.sponsor) == ["1", "2", "3"]
  expect book.entries_in(2).map(it => it.sponsor) == ["1", "3"] and book.entries_in(4).is_empty()
  expect (book.aired_in(1), book.planned_in(1), book.open_in(1)) == (3, 1, 0)
  expect (book.aired_in(3), book.planned_in(3), book.open_in(3)) == (0, 2, 1)
}
