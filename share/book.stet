// A series' promises and the plan for them, as producers and sales staff are shown it.
part book_proof

import time
import ./best_of_seven { GameNumber, Side, certain_games }
import ./planner { Demand, GameLimits, Limit, PerGame, Placement, Plan, slots_within, within }
import ./spelling

// What a producer hands in to log a promise's next airing. Each number works once, which is why an
// old screen can't pay off a mention twice. `sponsor` and `tonight` are as the screen showed them.
pub data Ticket {
  series_id: Text,
  promise_id: Text,
  number: Int,
  sponsor: Text,
  tonight: GameNumber?,
}

// What a seller goes by in cutting a promise.
pub data Balance { sponsor: Text, promised: Size, aired: Size }

// What a seller goes by in changing a limit. `changes` shows one that was changed and changed back.
pub data ShownLimit { most_per_game: Limit?, changes: Int }

pub type NewTerms =
  | cut(from: Size, to: Size)
  | sponsor(from: Text, to: Text)
  | limit(from: Limit?, to: Limit?)

pub data Amendment { by: Text, at: Moment, terms: NewTerms }

pub data Entry {
  key id: Text,
  place: Int,  // The oldest promise is first in line.
  sponsor: Text,
  sponsor_key: Text,  // The same for all of a sponsor's promises, however each is spelled.
  name: Text,  // The sponsor, with the place in line if they have another promise in the series.
  script: Text,
  seller: Text,
  made_at: Moment,
  first_sponsor: Text,
  first_promised: Size,
  amendments: List<Amendment>,  // The earliest comes first.
  promised: Size,
  aired: Size,
  owed: Size,
  most_per_game: Limit?,
  aired_by_game: PerGame,
  placement: Placement,
  ticket: Ticket,
} where promised == aired + owed

// What follows the sponsor in a promise's name, if they have another in the series.
pub fn place_label(place: Int) -> Text { "(no. {place})" }

pub fn Entry.has_place_in_name(self) -> Bool { @name != @sponsor }

pub fn Entry.balance(self) -> Balance {
  Balance { sponsor: @sponsor, promised: @promised, aired: @aired }
}

pub fn Entry.shown_limit(self) -> ShownLimit {
  changes = @amendments.count(it => it.terms is :limit(_, _))
  ShownLimit { most_per_game: @most_per_game, changes }
}

pub fn Entry.demand(self) -> Demand {
  Demand {
    sponsor_key: @sponsor_key,
    owed: @owed,
    most_per_game: @most_per_game,
    aired: @aired_by_game,
  }
}

pub fn Entry.is_delivered_as_cut(self) -> Bool {
  @owed == 0 and @promised > 0 and @promised != @first_promised
}

// The words on a promise's badge.
pub fn Entry.status(self) -> Text {
  spec is_placed = (@placement.standing is :settled) == (@owed == 0)
  claim if is_placed {
    (result == "Delivered") == (0 < @aired == @promised and @aired == @first_promised)
  }

  claim (result == "Delivered as cut") == (0 < @aired == @promised and @aired != @first_promised)
  claim (result == "Withdrawn") == (@promised == 0)
  claim if @owed > 0 { result == @placement.standing.label }

  if @promised == 0 { return "Withdrawn" }
  if @is_delivered_as_cut() { "Delivered as cut" } else { @placement.standing.label }
}

// The harm that must never happen: a promise that was broken looks kept.
pub proof fn delivered_means_all_aired(book: Book) {
  require book.is_planned()
  claim every it in book.entries {
    if it.status() == "Delivered" { it.aired == it.first_promised }
  }
}

pub fn Entry.aired_in(self, game: GameNumber) -> Int { @aired_by_game[game - 1] }
pub fn Entry.planned_in(self, game: GameNumber) -> Int { @placement.by_game[game - 1] }

pub data Broadcast { key number: GameNumber, slots: Size, date: time.Date? }

// `entries` has the oldest promise first, and `free` is the slots that haven't been used.
pub data Book {
  winners: List<Side>,
  games: List<Broadcast>,
  free: PerGame,
  limits: GameLimits,
  entries: List<Entry>,
}

// Each promise has the placement that its place in line and the limits give it. The claims on a
// book's figures start from this, and it's proved of every book that the server sends.
pub spec fn Book.is_planned(self) -> Bool { @plan().is_right() }

pub spec fn Book.plan(self) -> Plan {
  Plan {
    winners: @winners,
    free: @free,
    limits: @limits,
    demands: @demands(),
    placements: @placements(),
  }
}

pub spec fn Book.placements(self) -> [Placement] { @entries.map(it => it.placement) }
pub spec fn Book.demands(self) -> [Demand] { @entries.map(it => it.demand()) }

// The harm that must never happen: a sponsor is heard more often in a game than was agreed. Only
// what has aired can be past a limit, and then the plan adds nothing to it.
pub proof fn the_plan_keeps_to_the_limits(book: Book, sponsor_key: Text, index: Size) {
  require book.is_planned() and index < 7

  spec aired =
    book.entries.sum(it => if it.sponsor_key == sponsor_key { it.aired_by_game[index] } else { 0 })
  spec planned = book.entries.sum(it => if it.sponsor_key == sponsor_key {
    it.placement.by_game[index]
  } else {
    0
  })

  claim if book.limits[index] is some(most) { planned == 0 or aired + planned <= most }
  claim every it in book.entries {
    if it.most_per_game is some(most) and it.placement.by_game[index] > 0 {
      it.aired_by_game[index] + it.placement.by_game[index] <= most
    }
  }

  oldest_keep_to_the_limit(book, sponsor_key, index, book.entries.size)
  prove every i, it in book.entries {
    if it.most_per_game is some(most) and it.placement.by_game[index] > 0 {
      it.aired_by_game[index] + it.placement.by_game[index] <= most
    }
  } by {
    planner.one_turn(book.plan(), i, index)
  }
}

// A game's list, which has the promises that have aired in it or are still to.
pub fn Book.entries_in(self, game: GameNumber) -> List<Entry> {
  @entries.filter(entry => entry.aired_in(game) + entry.planned_in(game) > 0)
}

pub fn Book.aired_in(self, game: GameNumber) -> Int { @entries.sum(it => it.aired_in(game)) }
pub fn Book.planned_in(self, game: GameNumber) -> Int { @entries.sum(it => it.planned_in(game)) }
pub fn Book.open_in(self, game: GameNumber) -> Int { @free[game - 1] - @planned_in(game) }

// A ticket for each mention that's still to go on tonight's list, in the list's order.
pub fn Book.tickets_to_go(self) -> List<Ticket> {
  claim @has_to_go(result)
  claim every ticket in result {
    any it in @entries { ticket.series_id == it.ticket.series_id }
  }

  game = best_of_seven.tonight(@winners) else return []
  @entries.flat_map(entry => entry.next_tickets(entry.planned_in(game)))
}

// Each promise has as many of the tickets as it has mentions to go tonight, and there are no
// others.
pub spec fn Book.has_to_go(self, tickets: [Ticket]) -> Bool {
  game = best_of_seven.tonight(@winners) else return tickets.is_empty()
  every id: Text {
    tickets.count(it => it.promise_id == id) == @entries.sum(it => if it.ticket.promise_id == id {
      it.placement.by_game[game - 1]
    } else {
      0
    })
  }
}

// The tickets that ticking it this many times would hand in.
fn Entry.next_tickets(self, count: Int) -> List<Ticket> {
  List.filled_by(count, i => Ticket { ..@ticket, number: @ticket.number + i })
}

// The earliest game whose date has passed with no result. That needn't be tonight's, which may have
// no date.
pub fn Book.overdue_game(self, today: time.Date) -> Broadcast? {
  claim (result is none) == (every it in @games { not @is_overdue(it, today) })
  claim if result is some(found) {
    any i in 0..@games.size {
      @games[i] == found
        and @is_overdue(found, today)
        and (every earlier in @games[..i] { not @is_overdue(earlier, today) })
    }
  }

  tonight = try best_of_seven.tonight(@winners)
  @games.first_where(it => it.number >= tonight and it.date is some(day) and day < today)
}

spec fn Book.is_overdue(self, broadcast: Broadcast, today: time.Date) -> Bool {
  day = broadcast.date else return false
  not best_of_seven.is_over(@winners) and broadcast.number > @winners.size and day < today
}

// Where a promise would go if it were made now. A blank sponsor is taken as a new one.
pub fn Book.try_promise(self, sponsor: Str, mentions: Size, most_per_game: Limit?) -> Placement {
  spec key = if sponsor.is_blank() { none } else { some(spelling.key_of(sponsor)) }
  spec with_it = @demands() + [Demand { sponsor_key: key, owed: mentions, most_per_game }]
  claim if @is_planned() {
    result.is_placed_after(@placements(), @winners, @free, @limits, with_it)
  }

  var demand = Demand { sponsor_key: none, owed: mentions, most_per_game }
  if not sponsor.is_blank() { demand.sponsor_key = spelling.key_of(sponsor) }
  demands = @entries.map(entry => entry.demand()) + [demand]
  placements = planner.plan(@winners, @free, @limits, demands)
  prove if @is_planned() { placements[..@entries.size] == @placements() } by {
    planner.a_sale_moves_nobody(
      @plan(),
      Plan { ..@plan(), demands, placements },
      demands[@entries.size],
    )
  }

  placements[@entries.size]
}

// Where the promise at this index would go if it had this limit.
pub fn Book.try_limit(self, at: Size, most_per_game: Limit?) -> Placement {
  require at < @entries.size

  spec changed = @demands().with_item_at(at, Demand { ..@entries[at].demand(), most_per_game })
  claim if @is_planned() {
    result.is_placed_after(@placements()[..at], @winners, @free, @limits, changed)
  }

  var demands = @entries.map(entry => entry.demand())
  demands[at].most_per_game = most_per_game
  placements = planner.plan(@winners, @free, @limits, demands)
  prove if @is_planned() { placements[..at] == @placements()[..at] } by {
    planner.oldest_are_alike(@plan(), Plan { ..@plan(), demands, placements }, at)
  }

  placements[at]
}

// How many slots are open in the certain games, whatever the limits.
pub fn Book.open_certain_slots(self) -> Int {
  spec certain_slots = slots_within(@winners, @free, certain_games(@winners))
  claim if @is_planned() {
    result == certain_slots - @entries.sum(it => it.placement.certain)
  }

  prove if @is_planned() {
    @plan().left_within(@entries.size, certain_games(@winners))
      == certain_slots - @entries.sum(it => it.placement.certain)
  } by {
    certain_slots_add_up(self)
  }

  var open = 0
  for game in 1..=certain_games(@winners) {
    invariant open == @plan().left_within(@entries.size, game - 1)

    prove @entries.sum(it => it.planned_in(game)) == @placements().sum(it => it.by_game[game - 1])
    if game > @winners.size and not best_of_seven.is_over(@winners) { open += @open_in(game) }
  }

  open
}

// The largest promise to a new sponsor that would be safe if it were made now.
pub fn Book.safe_to_sell(self) -> Int {
  // That's all of each certain game's open slots, as far as its limit goes.
  claim if @is_planned() {
    result == planner.open_to_one_sponsor(
      @placements(),
      @winners,
      @free,
      @limits,
      certain_games(@winners),
    )
  }

  largest = @try_promise("", @free.sum(), none)
  proof if @is_planned() { a_new_sponsors_share(self, @free.sum(), largest) }
  largest.certain
}

// A seller who keeps to that figure is never let down by it, and it never costs them a safe sale.
pub proof fn safe_to_sell_is_the_limit(book: Book, mentions: Size) {
  require book.is_planned()
  claim if book.safe_to_sell() returns most and book.try_promise("", mentions, none) returns it {
    (it.standing is :safe) == (0 < mentions <= most)
  }

  if book.try_promise("", mentions, none) returns it { a_new_sponsors_share(book, mentions, it) }
}

// The names of the promises, other than the one that's changed, that are safe here but not later.
pub fn Book.undone_sales(self, later: Book, changed_id: Str) -> List<Text> {
  claim result == @entries.filter(it => it.is_undone_in(later, changed_id)).map(it => it.name)

  still_safe = Set.of(later.entries.filter(it => it.placement.standing is :safe).map(it => it.id))
  undone = @entries.filter(it => {
    it.id != changed_id and it.placement.standing is :safe and not still_safe.has(it.id)
  })

  prove every it in @entries {
    still_safe.has(it.id)
      == (any other in later.entries { other.id == it.id and other.placement.standing is :safe })
  }

  undone.map(it => it.name)
}

pub spec fn Entry.is_undone_in(self, later: Book, changed_id: Str) -> Bool {
  @id != changed_id
    and @placement.standing is :safe
    and not (any it in later.entries { it.id == @id and it.placement.standing is :safe })
}

// Where the mentions of some promises stand. Each mention is in just one of these.
pub data Tally { aired: Int, certain: Int, uncertain: Int, unplaced: Int }

pub fn Tally.new(entries: [Entry]) -> Tally {
  claim result.aired == entries.sum(it => it.aired)
  claim result.certain == entries.sum(it => it.placement.certain)
  claim result.certain + result.uncertain == entries.sum(it => it.placement.by_game.sum())
  claim result.unplaced == entries.sum(it => it.placement.unplaced)

  // The four figures add up to what's really promised and owed.
  claim if every it in entries {
    it.placement.by_game.sum() + it.placement.unplaced == it.owed
  } {
    result.owed() == entries.sum(it => it.owed)
      and result.promised() == entries.sum(it => it.promised)
  }

  certain = entries.sum(entry => entry.placement.certain)
  Tally {
    aired: entries.sum(entry => entry.aired),
    certain,
    uncertain: entries.sum(entry => entry.placement.by_game.sum()) - certain,
    unplaced: entries.sum(entry => entry.placement.unplaced),
  }
}

pub fn Tally.owed(self) -> Int { @certain + @uncertain + @unplaced }
pub fn Tally.promised(self) -> Int { @aired + @owed() }

// A whole book's tally never counts more mentions as certain than the certain games have room for.
// Without limits it counts as many as that, and leaves out only those that seven games can't hold.
pub proof fn tally_follows_the_slots(book: Book) {
  require book.is_planned()

  spec owed = book.entries.sum(it => it.owed)
  spec tally = Tally(book.entries)
  spec certain_slots = slots_within(book.winners, book.free, certain_games(book.winners))
  claim tally.owed() == owed and tally.certain <= min(owed, certain_slots)
  claim if book.plan().has_no_limits() {
    tally.certain == min(owed, certain_slots)
      and tally.unplaced == max(0, owed - slots_within(book.winners, book.free, 7))
  }

  certain_slots_add_up(book)
  mentions_add_up(book, book.entries.size)
  if book.plan().has_no_limits() {
    planner.oldest_fill_the_line(book.plan(), book.entries.size, certain_games(book.winners))
    planner.oldest_fill_the_line(book.plan(), book.entries.size, 7)
  }
}
