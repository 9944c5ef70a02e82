// Why planning afresh after tonight gives the answers that can be read off today's plan. Tonight's
// game takes as many mentions off the front of the line as it takes slots, so nobody else moves.
part of stakes

spec fn agrees_with_today(
  book: Book,
  tonight: GameNumber,
  later: [Side],
  replanned: [Placement],
) -> Bool {
  replanned.size == book.entries.size
    and (every i, entry in book.entries { agrees_on(entry, tonight, later, replanned[i].standing) })
}

spec fn agrees_on(entry: Entry, tonight: GameNumber, later: [Side], standing: Standing) -> Bool {
  was = entry.placement.standing
  is_made_safe(entry, later) == (standing is :safe and was is not :safe)
    and is_left_short(entry, tonight, later) == (standing is :short and was is not :short)
}

spec fn is_a_game_later(winners: [Side], tonight: GameNumber, later: [Side]) -> Bool {
  not is_over(winners)
    and tonight == winners.size + 1
    and later.size == tonight
    and certain_games(winners) <= certain_games(later)
    and (not is_over(later) or certain_games(winners) == certain_games(later))
}

proof fn replanning_agrees(
  book: Book,
  tonight: GameNumber,
  later: [Side],
  owed: [Size],
  replanned: [Placement],
) {
  require book.is_planned() and is_a_game_later(book.winners, tonight, later)
  require is_owed_after(book, tonight, owed) and replanned.size == owed.size
  require every i, it in replanned { it.is_in_line(later, book.free, owed[..i].sum(), owed[i]) }
  claim agrees_with_today(book, tonight, later, replanned)

  prove every i, entry in book.entries {
    agrees_on(entry, tonight, later, replanned[i].standing)
  } by {
    line_moves_up(book, tonight, owed, i)
    keeps_its_slots(
      book.winners,
      book.free,
      tonight,
      later,
      entry,
      book.entries[..i].sum(it => it.owed),
      replanned[i],
    )
  }
}

spec fn is_owed_after(book: Book, tonight: GameNumber, owed: [Size]) -> Bool {
  owed.size == book.entries.size
    and (every i, entry in book.entries {
      owed[i] == entry.owed - entry.placement.by_game[tonight - 1]
    })
}

proof fn line_moves_up(book: Book, tonight: GameNumber, owed: [Size], oldest: Size) {
  require book.is_planned() and not is_over(book.winners) and tonight == book.winners.size + 1
  require is_owed_after(book, tonight, owed) and oldest <= owed.size
  claim owed[..oldest].sum()
    == max(0, book.entries[..oldest].sum(it => it.owed) - book.free[tonight - 1])

  if oldest > 0 {
    line_moves_up(book, tonight, owed, oldest - 1)
    airs_tonight(
      book.winners,
      book.free,
      tonight,
      book.entries[oldest - 1],
      book.entries[..oldest - 1].sum(it => it.owed),
    )
  }
}

proof fn airs_tonight(
  winners: [Side],
  free: PerGame,
  tonight: GameNumber,
  entry: Entry,
  ahead: Int,
) {
  require not is_over(winners) and tonight == winners.size + 1
  require ahead >= 0 and entry.placement.is_in_line(winners, free, ahead, entry.owed)
  claim entry.placement.by_game[tonight - 1] == min(entry.owed, max(0, free[tonight - 1] - ahead))

  prove within(entry.placement.by_game, tonight - 1) == 0
  prove slots_within(winners, free, tonight) == free[tonight - 1]
  prove within(entry.placement.by_game, tonight) == entry.placement.by_game[tonight - 1]
}

proof fn keeps_its_slots(
  winners: [Side],
  free: PerGame,
  tonight: GameNumber,
  later: [Side],
  entry: Entry,
  ahead: Int,
  replanned: Placement,
) {
  require is_a_game_later(winners, tonight, later)
  require ahead >= 0 and entry.placement.is_in_line(winners, free, ahead, entry.owed)
  require replanned.is_in_line(
    later,
    free,
    max(0, ahead - free[tonight - 1]),
    entry.owed - entry.placement.by_game[tonight - 1],
  )
  claim agrees_on(entry, tonight, later, replanned.standing)

  airs_tonight(winners, free, tonight, entry, ahead)
  prove agrees_on(entry, tonight, later, replanned.standing) by { cases tonight }
}

spec fn oldest_who_become(
  standing: Standing,
  book: Book,
  later: [Standing],
  oldest: Int,
) -> [Text] {
  if oldest <= 0 or oldest > book.entries.size or oldest > later.size { return [] }
  entry = book.entries[oldest - 1]
  earlier = oldest_who_become(standing, book, later, oldest - 1)
  if later[oldest - 1] == standing and entry.placement.standing != standing {
    earlier + [entry.name]
  } else {
    earlier
  }
}

spec fn lists_agree(
  book: Book,
  tonight: GameNumber,
  later: [Side],
  standings: [Standing],
  oldest: Size,
) -> Bool {
  entries = book.entries[..min(oldest, book.entries.size)]
  oldest_who_become(:safe, book, standings, oldest)
      == entries.filter(it => is_made_safe(it, later)).map(it => it.name)
    and oldest_who_become(:short, book, standings, oldest)
      == entries.filter(it => is_left_short(it, tonight, later)).map(it => it.name)
}

proof fn same_sponsors(
  book: Book,
  tonight: GameNumber,
  later: [Side],
  standings: [Standing],
  oldest: Size,
) {
  require oldest <= book.entries.size and standings.size == book.entries.size
  require every i, entry in book.entries { agrees_on(entry, tonight, later, standings[i]) }
  claim lists_agree(book, tonight, later, standings, oldest)

  if oldest > 0 { same_sponsors(book, tonight, later, standings, oldest - 1) }
}
