// A series' promises and the plan for them, as producers and sales staff are shown it.
import time
import ./best_of_seven { GameNumber, Side }
import ./planner { PerGame, Placement }

// What a producer hands in to log a promise's next airing. Each number works once, which is why an
// old screen can't pay off a mention twice. `tonight` is the game that the screen showed as next.
pub data Ticket { series_id: Text, promise_id: Text, number: Int, tonight: GameNumber? }

pub data ShownCut { by: Text, at: Moment, from: Size, to: Size }

pub data Entry {
  key id: Text,
  place: Int,  // The oldest promise is first in line.
  sponsor: Text,
  script: Text,
  seller: Text,
  made_at: Moment,
  cuts: List<ShownCut>,
  promised: Size,
  aired: Size,
  owed: Size,
  aired_by_game: PerGame,
  placement: Placement,
  ticket: Ticket,
} where promised == aired + owed

pub fn Entry.aired_in(self, game: GameNumber) -> Int { @aired_by_game[game - 1] }
pub fn Entry.planned_in(self, game: GameNumber) -> Int { @placement.by_game[game - 1] }

pub data Broadcast { key number: GameNumber, slots: Size, date: time.Date? }

// `entries` has the oldest promise first, and `free` is the slots that haven't been used.
pub data Book { winners: List<Side>, games: List<Broadcast>, free: PerGame, entries: List<Entry> }

// A game's list, which has the promises that have aired in it or are still to.
pub fn Book.entries_in(self, game: GameNumber) -> List<Entry> {
  @entries.filter(entry => entry.aired_in(game) + entry.planned_in(game) > 0)
}

pub fn Book.aired_in(self, game: GameNumber) -> Int { @entries.sum(it => it.aired_in(game)) }
pub fn Book.planned_in(self, game: GameNumber) -> Int { @entries.sum(it => it.planned_in(game)) }
pub fn Book.open_in(self, game: GameNumber) -> Int { @free[game - 1] - @planned_in(game) }

// Where a promise would go if it were made now.
pub fn Book.try_promise(self, mentions: Size) -> Placement {
  owed = @entries.map(entry => entry.owed) + [mentions]
  planner.plan(@winners, @free, owed)[@entries.size]
}

// The largest promise that would be safe if it were made now.
pub fn Book.safe_to_sell(self) -> Int { @try_promise(@free.sum()).certain_mentions(@winners) }

// Where the mentions of some promises stand. Each mention is in just one of these.
pub data Tally { aired: Int, certain: Int, uncertain: Int, unplaced: Int }

pub fn Tally.new(entries: [Entry], winners: [Side]) -> Tally {
  certain = entries.sum(entry => entry.placement.certain_mentions(winners))
  Tally {
    aired: entries.sum(entry => entry.aired),
    certain,
    uncertain: entries.sum(entry => entry.placement.by_game.sum()) - certain,
    unplaced: entries.sum(entry => entry.placement.unplaced),
  }
}

pub fn Tally.owed(self) -> Int { @certain + @uncertain + @unplaced }
pub fn Tally.promised(self) -> Int { @aired + @owed() }
