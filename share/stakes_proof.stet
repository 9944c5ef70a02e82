// Why planning afresh after tonight gives the answers that can be read off today's plan. Each
// promise comes to the later games owing what today's plan left it, so nobody moves.
part of stakes

spec fn agrees_on(entry: Entry, tonight: GameNumber, later: [Side], standing: Standing) -> Bool {
  was = entry.placement.standing
  is_made_safe(entry, later) == (standing is :safe and was is not :safe)
    and is_left_short(entry, tonight, later) == (standing is :short and was is not :short)
}

spec fn is_a_game_later(book: Book, tonight: GameNumber, later: Plan) -> Bool {
  book.is_planned()
    and later.is_right()
    and (not is_over(book.winners) and tonight == book.winners.size + 1 == later.winners.size)
    and certain_games(book.winners) <= certain_games(later.winners)
    and (not is_over(later.winners) or certain_games(book.winners) == certain_games(later.winners))
    and (later.free == book.free and later.limits == book.limits)
    and later.demands.size == book.entries.size
    and (every i, entry in book.entries {
      planner.differs_only_in_owed(entry.demand(), later.demands[i])
        and later.demands[i].owed == entry.owed - entry.placement.by_game[tonight - 1]
    })
}

proof fn replanning_agrees(book: Book, tonight: GameNumber, later: Plan) {
  require is_a_game_later(book, tonight, later)
  claim every i, entry in book.entries {
    agrees_on(entry, tonight, later.winners, later.placements[i].standing)
  }

  prove every i in 0..book.entries.size {
    later.demands[i].owed == book.plan().still_owes(i, tonight)
  } by {
    planner.gets_nothing_early(book.plan(), i, tonight - 1)
  }

  if not is_over(later.winners) {
    planner.same_airings(book.demands(), later.demands, book.entries.size)
    planner.replanning_moves_nobody(book.plan(), later, book.entries.size)
  }

  prove every i, entry in book.entries {
    agrees_on(entry, tonight, later.winners, later.placements[i].standing)
  } by {
    planner.gets_nothing_early(later, i, if is_over(later.winners) { 7 } else { 0 })
    keeps_its_slots(book.winners, tonight, later.winners, entry, later.placements[i])
  }
}

proof fn keeps_its_slots(
  winners: [Side],
  tonight: GameNumber,
  later: [Side],
  entry: Entry,
  replanned: Placement,
) {
  spec owed = entry.owed - entry.placement.by_game[tonight - 1]
  spec certain = certain_games(later)

  require not is_over(winners) and tonight == winners.size + 1
  require certain_games(winners) <= certain_games(later)
  require entry.placement.accounts_for(winners, entry.owed) and replanned.accounts_for(later, owed)
  require owed == entry.owed - within(entry.placement.by_game, tonight)
  require if is_over(later) {
    certain_games(winners) == certain_games(later) and within(replanned.by_game, 7) == 0
  } else {
    entry.owed - within(entry.placement.by_game, certain)
      == owed - within(replanned.by_game, certain)
  }

  claim agrees_on(entry, tonight, later, replanned.standing)
}

spec fn oldest_that_become(
  standing: Standing,
  book: Book,
  later: [Standing],
  oldest: Int,
) -> [Text] {
  if oldest <= 0 or oldest > book.entries.size or oldest > later.size { return [] }
  entry = book.entries[oldest - 1]
  earlier = oldest_that_become(standing, book, later, oldest - 1)
  if later[oldest - 1] == standing and entry.placement.standing != standing {
    earlier + [entry.name]
  } else {
    earlier
  }
}

spec fn lists_agree(
  book: Book,
  tonight: GameNumber,
  later: [Side],
  standings: [Standing],
  oldest: Size,
) -> Bool {
  entries = book.entries[..min(oldest, book.entries.size)]
  oldest_that_become(:safe, book, standings, oldest)
      == entries.filter(it => is_made_safe(it, later)).map(it => it.name)
    and oldest_that_become(:short, book, standings, oldest)
      == entries.filter(it => is_left_short(it, tonight, later)).map(it => it.name)
}

proof fn same_names(
  book: Book,
  tonight: GameNumber,
  later: [Side],
  standings: [Standing],
  oldest: Size,
) {
  require oldest <= book.entries.size and standings.size == book.entries.size
  require every i, entry in book.entries { agrees_on(entry, tonight, later, standings[i]) }
  claim lists_agree(book, tonight, later, standings, oldest)

  if oldest > 0 { same_names(book, tonight, later, standings, oldest - 1) }
}
