// Carries the planner's rules over to a book's entries.
part of book

proof fn oldest_keep_to_the_limit(book: Book, sponsor_key: Text, index: Size, oldest: Size) {
  require book.is_planned() and index < 7 and oldest <= book.entries.size

  spec aired = planner.aired_by(some(sponsor_key), book.demands(), index)
  spec planned = book.entries[..oldest].sum(it => if it.sponsor_key == sponsor_key {
    it.placement.by_game[index]
  } else {
    0
  })

  claim book.plan().used(some(sponsor_key), oldest, index) == aired + planned
  claim if book.limits[index] is some(most) { planned == 0 or aired + planned <= most }

  if oldest > 0 {
    oldest_keep_to_the_limit(book, sponsor_key, index, oldest - 1)
  }
}

proof fn mentions_add_up(book: Book, oldest: Size) {
  require book.is_planned() and oldest <= book.entries.size

  spec entries = book.entries[..oldest]
  spec placements = book.placements()[..oldest]
  spec owed = entries.sum(it => it.owed)
  claim owed == book.demands()[..oldest].sum(it => it.owed)
  claim owed
    == entries.sum(it => it.placement.by_game.sum()) + entries.sum(it => it.placement.unplaced)
  claim entries.sum(it => it.placement.by_game.sum()) == placements.sum(it => within(it.by_game, 7))
  claim owed
    >= entries.sum(it => it.placement.certain)
    == placements.sum(it => within(it.by_game, certain_games(book.winners)))

  if oldest > 0 {
    mentions_add_up(book, oldest - 1)
    prove book.entries[oldest - 1].placement.accounts_for(
      book.winners,
      book.entries[oldest - 1].owed,
    )
  }
}

proof fn certain_slots_add_up(book: Book) {
  require book.is_planned()

  spec games = certain_games(book.winners)
  claim 0
    <= book.plan().left_within(book.entries.size, games)
    == slots_within(book.winners, book.free, certain_games(book.winners))
      - book.entries.sum(it => it.placement.certain)

  planner.slots_add_up(book.plan(), book.entries.size, games)
}

spec fn Book.with_new_sponsor(self, mentions: Size) -> [Demand] {
  @demands() + [Demand { sponsor_key: none, owed: mentions }]
}

proof fn a_new_sponsors_share(book: Book, mentions: Size, it: Placement) {
  require it.is_placed_after(
    book.placements(),
    book.winners,
    book.free,
    book.limits,
    book.with_new_sponsor(mentions),
  )

  spec games = certain_games(book.winners)
  spec most =
    planner.open_to_one_sponsor(book.placements(), book.winners, book.free, book.limits, games)
  claim it.certain == min(mentions, most) and most <= book.free.sum()
  claim (it.standing is :safe) == (0 < mentions <= most)

  takes_what_is_open(book, mentions, it, games)
}

proof fn takes_what_is_open(book: Book, mentions: Size, it: Placement, games: Size) {
  require it.is_placed_after(
    book.placements(),
    book.winners,
    book.free,
    book.limits,
    book.with_new_sponsor(mentions),
  )
  require games <= 7

  spec most =
    planner.open_to_one_sponsor(book.placements(), book.winners, book.free, book.limits, games)
  claim within(it.by_game, games) == min(mentions, most) and most <= within(book.free, games)

  if games > 0 {
    takes_what_is_open(book, mentions, it, games - 1)
    has_used_nothing(book, mentions, games - 1, book.entries.size)
  }
}

proof fn has_used_nothing(book: Book, mentions: Size, index: Size, oldest: Size) {
  require index < 7 and oldest <= book.entries.size
  claim planner.used_by(none, book.with_new_sponsor(mentions), book.placements()[..oldest], index)
    == 0

  if oldest > 0 { has_used_nothing(book, mentions, index, oldest - 1) }
}
