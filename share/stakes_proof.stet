// Why planning afresh after tonight gives the answers that can be read off today's plan. Tonight's
// game takes as many mentions off the front of the line as it takes slots, so nobody else moves.
part of stakes

spec fn agrees_on(entry: Entry, tonight: GameNumber, later: [Side], standing: Standing) -> Bool {
  was = entry.placement.standing
  is_made_safe(entry, later) == (standing is :safe and was is not :safe)
    and is_left_short(entry, tonight, later) == (standing is :short and was is not :short)
}

spec fn oldest_who_become(
  standing: Standing,
  book: Book,
  later: [Standing],
  oldest: Int,
) -> [Text] {
  if oldest <= 0 or oldest > book.entries.size or oldest > later.size { return [] }
  entry = book.entries[oldest - 1]
  earlier = oldest_who_become(standing, book, later, oldest - 1)
  if later[oldest - 1] == standing and entry.placement.standing != standing {
    earlier + [entry.name]
  } else {
    earlier
  }
}

spec fn lists_agree(
  book: Book,
  tonight: GameNumber,
  later: [Side],
  standings: [Standing],
  oldest: Size,
) -> Bool {
  entries = book.entries[..min(oldest, book.entries.size)]
  oldest_who_become(:safe, book, standings, oldest)
      == entries.filter(it => is_made_safe(it, later)).map(it => it.name)
    and oldest_who_become(:short, book, standings, oldest)
      == entries.filter(it => is_left_short(it, tonight, later)).map(it => it.name)
}

proof fn same_sponsors(
  book: Book,
  tonight: GameNumber,
  later: [Side],
  standings: [Standing],
  oldest: Size,
) {
  require oldest <= book.entries.size and standings.size == book.entries.size
  require every i, entry in book.entries { agrees_on(entry, tonight, later, standings[i]) }
  claim lists_agree(book, tonight, later, standings, oldest)

  if oldest > 0 { same_sponsors(book, tonight, later, standings, oldest - 1) }
}
