// The steps behind the planner's theorems that compare two plans, or that add up a whole one.
part of planner

// Here `game` is an index, so it's also the number of games that come before that one.
pub spec fn Plan.gets(self, at: Int, game: Int) -> Int { @placements[at].by_game[game] }

pub spec fn Plan.still_owes(self, at: Int, game: Int) -> Int {
  @demands[at].owed - within(@placements[at].by_game, game)
}

pub spec fn Plan.left(self, oldest: Int, game: Int) -> Int {
  if not (0 <= oldest <= @placements.size) { return 0 }
  slots_left(@placements[..oldest], @winners, @free, game)
}

pub spec fn Plan.used(self, sponsor: Text?, oldest: Int, game: Int) -> Int {
  used_by(sponsor, @demands, @placements[..oldest], game)
}

// What happens when one promise has its turn at one game.
pub proof fn one_turn(it: Plan, at: Int, game: Int) {
  require it.is_right() and 0 <= at < it.demands.size and 0 <= game < 7

  spec demand = it.demands[at]
  spec wanted = min(it.still_owes(at, game), it.left(at, game))
  claim it.gets(at, game) == capped(
    capped(wanted, demand.most_per_game, demand.aired[game]),
    it.limits[game],
    it.used(demand.sponsor_key, at, game),
  )
  claim 0 <= it.still_owes(at, game + 1) == it.still_owes(at, game) - it.gets(at, game)
  claim 0 <= it.left(at + 1, game) == it.left(at, game) - it.gets(at, game)
  claim every sponsor: Text? {
    it.used(sponsor, at + 1, game)
      == it.used(sponsor, at, game)
        + if sponsor == demand.sponsor_key { it.gets(at, game) } else { 0 }
  }
}

proof fn is_safe_when_done(it: Plan, at: Int) {
  require it.is_right() and 0 <= at < it.demands.size

  spec uncertain = it.still_owes(at, min(certain_games(it.winners), 7))
  claim uncertain >= 0
  claim (it.placements[at].standing is :safe) == (it.demands[at].owed > 0 and uncertain == 0)
}

pub spec fn differs_only_in_owed(one: Demand, other: Demand) -> Bool {
  one.sponsor_key == other.sponsor_key
    and one.most_per_game == other.most_per_game
    and one.aired == other.aired
}

pub spec fn have_same_airings(some_demands: [Demand], others: [Demand]) -> Bool {
  every sponsor: Text? {
    every game in 0..7 {
      aired_by(sponsor, some_demands, game) == aired_by(sponsor, others, game)
    }
  }
}

pub proof fn same_airings(some_demands: [Demand], others: [Demand], oldest: Size) {
  require oldest <= some_demands.size == others.size
  require every i, it in some_demands {
    it.sponsor_key == others[i].sponsor_key and it.aired == others[i].aired
  }

  claim have_same_airings(some_demands[..oldest], others[..oldest])

  if oldest > 0 { same_airings(some_demands, others, oldest - 1) }
}

// ## Planning afresh

// `later` plans the games after its results, for what the oldest promises would then be owed.
pub spec fn Plan.goes_on_as(self, later: Plan, oldest: Int) -> Bool {
  @is_right()
    and later.is_right()
    and (@free == later.free and @limits == later.limits)
    and (@winners.size <= later.winners.size and is_over(@winners) == is_over(later.winners))
    and (0 <= oldest <= @demands.size and oldest <= later.demands.size)
    and have_same_airings(@demands, later.demands)
    and (every i in 0..oldest {
      differs_only_in_owed(@demands[i], later.demands[i])
        and later.demands[i].owed == @still_owes(i, later.winners.size)
    })
}

spec fn Plan.leaves_the_same(self, later: Plan, oldest: Int) -> Bool {
  every game in later.winners.size..7 {
    @left(oldest, game) == later.left(oldest, game)
      and (every sponsor: Text? {
        @used(sponsor, oldest, game) == later.used(sponsor, oldest, game)
      })
  }
}

// Each of those promises then gets the same in each of those games.
pub proof fn replanning_moves_nobody(first: Plan, later: Plan, oldest: Size) {
  require first.goes_on_as(later, oldest)
  claim first.leaves_the_same(later, oldest)
  claim every i in 0..oldest {
    every game in later.winners.size..=7 { first.still_owes(i, game) == later.still_owes(i, game) }
  }

  if oldest > 0 {
    at = oldest - 1
    replanning_moves_nobody(first, later, at)
    prove every game in later.winners.size..=7 {
      first.still_owes(at, game) == later.still_owes(at, game)
    } by {
      keeps_pace(first, later, at, game)
    }

    prove every game in later.winners.size..7 {
      first.left(oldest, game) == later.left(oldest, game)
        and (every sponsor: Text? {
          first.used(sponsor, oldest, game) == later.used(sponsor, oldest, game)
        })
    } by {
      one_turn(first, at, game)
      one_turn(later, at, game)
    }
  }
}

proof fn keeps_pace(first: Plan, later: Plan, at: Size, game: Int) {
  require first.goes_on_as(later, at + 1) and first.leaves_the_same(later, at)
  require later.winners.size <= game <= 7
  claim first.still_owes(at, game) == later.still_owes(at, game)

  if game > later.winners.size {
    keeps_pace(first, later, at, game - 1)
    one_turn(first, at, game - 1)
    one_turn(later, at, game - 1)
  } else {
    gets_nothing_early(later, at, game)
  }
}

pub proof fn gets_nothing_early(it: Plan, at: Size, game: Size) {
  require it.is_right() and at < it.demands.size
  require game <= it.winners.size or is_over(it.winners)
  claim it.still_owes(at, game) == it.demands[at].owed

  if game > 0 { gets_nothing_early(it, at, game - 1) }
}

// A promise's placement doesn't depend on what newer ones are owed, or on their limits.
pub proof fn oldest_are_alike(one: Plan, other: Plan, oldest: Size) {
  require one.is_right() and other.is_right() and one.has_same_games(other)
  require oldest <= one.demands.size and oldest <= other.demands.size
  require every i in 0..oldest { one.demands[i] == other.demands[i] }
  require have_same_airings(one.demands, other.demands)
  claim one.placements[..oldest] == other.placements[..oldest]

  if oldest > 0 {
    at = oldest - 1
    oldest_are_alike(one, other, at)
    prove every i in 0..oldest { one.still_owes(i, one.winners.size) == one.demands[i].owed } by {
      gets_nothing_early(one, i, one.winners.size)
    }

    replanning_moves_nobody(one, other, oldest)
    prove every game in 0..7 { one.gets(at, game) == other.gets(at, game) } by {
      // The promise finds the game the same in both plans.
      one_turn(one, at, game)
      one_turn(other, at, game)
    }

    same_mentions_same_placement(one, other, at)
  }
}

proof fn same_mentions_same_placement(one: Plan, other: Plan, at: Size) {
  require one.is_right() and other.is_right() and one.has_same_games(other)
  require at < one.demands.size and at < other.demands.size
  require one.demands[at].owed == other.demands[at].owed
  require one.placements[..at] == other.placements[..at]
  require every game in 0..7 { one.gets(at, game) == other.gets(at, game) }
  claim one.placements[at] == other.placements[at]

  prove one.placements[at].by_game == other.placements[at].by_game
  prove one.placements[at].unplaced == other.placements[at].unplaced
}

// ## Cuts
//
// Take one game, and suppose that no promise comes to it owing more than it did before the cut.
// While that game had a slot left, no sponsor has used more of it than before. So each promise is
// offered as much as it was, and doesn't leave owing more either.

spec fn Plan.is_cut_to(self, after: Plan) -> Bool {
  @is_right()
    and after.is_right()
    and @has_same_games(after)
    and @demands.size == after.demands.size
    and have_same_airings(@demands, after.demands)
    and (every i, it in @demands {
      differs_only_in_owed(it, after.demands[i]) and after.demands[i].owed <= it.owed
    })
}

spec fn Plan.owes_no_more(self, before: Plan, game: Int) -> Bool {
  every i in 0..@demands.size { @still_owes(i, game) <= before.still_owes(i, game) }
}

spec fn Plan.uses_no_more(self, before: Plan, oldest: Int, game: Int) -> Bool {
  every sponsor: Text? {
    @used(sponsor, oldest, game) <= before.used(sponsor, oldest, game)
  }
}

proof fn nobody_falls_behind(before: Plan, after: Plan, games: Size) {
  require before.is_cut_to(after) and games <= 7
  claim after.owes_no_more(before, games)

  if games > 0 {
    game = games - 1
    nobody_falls_behind(before, after, game)
    prove every i in 0..after.demands.size {
      after.still_owes(i, games) <= before.still_owes(i, games)
    } by {
      is_offered_as_much(before, after, i, game)
    }
  }
}

proof fn is_offered_as_much(before: Plan, after: Plan, at: Size, game: Size) {
  require before.is_cut_to(after) and at < before.demands.size and game < 7
  require after.owes_no_more(before, game)
  claim after.still_owes(at, game + 1) <= before.still_owes(at, game + 1)

  one_turn(before, at, game)
  one_turn(after, at, game)
  if before.left(at, game) > 0 {
    no_sponsor_uses_more(before, after, at, game)
    savings_add_up(before, after, at, game, [], at)
    all_savings_are_left(before, after, at, game)
  }
}

proof fn no_sponsor_uses_more(before: Plan, after: Plan, oldest: Size, game: Size) {
  require before.is_cut_to(after) and oldest <= before.demands.size and game < 7
  require after.owes_no_more(before, game) and before.left(oldest, game) > 0
  claim after.uses_no_more(before, oldest, game)

  if oldest > 0 {
    one_turn(before, oldest - 1, game)
    one_turn(after, oldest - 1, game)
    no_sponsor_uses_more(before, after, oldest - 1, game)
  }
}

// How many fewer slots the oldest promises take in a game, leaving out those of some sponsors.
spec fn savings(before: Plan, after: Plan, oldest: Int, game: Int, omitted: [Text?]) -> Int {
  if not (0 < oldest <= before.placements.size and oldest <= after.placements.size) { return 0 }
  if oldest > before.demands.size or not (0 <= game < 7) { return 0 }
  at = oldest - 1
  is_omitted = omitted.has(before.demands[at].sponsor_key)
  savings(before, after, at, game, omitted)
    + if is_omitted { 0 } else { before.gets(at, game) - after.gets(at, game) }
}

proof fn all_savings_are_left(before: Plan, after: Plan, oldest: Size, game: Size) {
  require before.is_cut_to(after) and oldest <= before.demands.size and game < 7
  claim after.left(oldest, game)
    == before.left(oldest, game) + savings(before, after, oldest, game, [])

  if oldest > 0 {
    one_turn(before, oldest - 1, game)
    one_turn(after, oldest - 1, game)
    all_savings_are_left(before, after, oldest - 1, game)
  }
}

// This takes out one sponsor at a time. Those of the promises from `rest` on are out already.
proof fn savings_add_up(
  before: Plan,
  after: Plan,
  oldest: Size,
  game: Size,
  omitted: [Text?],
  rest: Size,
) {
  require before.is_cut_to(after) and rest <= oldest <= before.demands.size and game < 7
  require after.uses_no_more(before, oldest, game)
  require every i in rest..oldest { omitted.has(before.demands[i].sponsor_key) }
  decreases rest
  claim savings(before, after, oldest, game, omitted) >= 0

  if rest > 0 {
    sponsor = before.demands[rest - 1].sponsor_key
    if omitted.has(sponsor) {
      savings_add_up(before, after, oldest, game, omitted, rest - 1)
    } else {
      savings_add_up(before, after, oldest, game, omitted + [sponsor], rest - 1)
      one_sponsors_savings(before, after, oldest, game, omitted, sponsor)
    }
  }
}

proof fn one_sponsors_savings(
  before: Plan,
  after: Plan,
  oldest: Size,
  game: Size,
  omitted: [Text?],
  sponsor: Text?,
) {
  require before.is_cut_to(after) and oldest <= before.demands.size and game < 7
  require not omitted.has(sponsor)
  claim savings(before, after, oldest, game, omitted)
      - savings(before, after, oldest, game, omitted + [sponsor])
    == before.used(sponsor, oldest, game) - after.used(sponsor, oldest, game)

  if oldest > 0 {
    // Both sides move by what the last of them gets, if it's this sponsor's.
    one_turn(before, oldest - 1, game)
    one_turn(after, oldest - 1, game)
    one_sponsors_savings(before, after, oldest - 1, game, omitted, sponsor)
  }
}

// ## Airing tonight's list

proof fn turns_only_use_more(it: Plan, fewer: Size, more: Size, game: Size) {
  require it.is_right() and fewer <= more <= it.demands.size and game < 7
  claim it.left(more, game) <= it.left(fewer, game)
  claim every sponsor: Text? {
    it.used(sponsor, more, game) >= it.used(sponsor, fewer, game)
  }

  if more > fewer { turns_only_use_more(it, fewer, more - 1, game) }
}

proof fn planned_becomes_aired(before: Plan, after: Plan, oldest: Size) {
  require before.is_right() and before.airs_tonight_as(after) and oldest <= before.demands.size

  spec tonight = before.winners.size
  claim every sponsor: Text? {
    aired_by(sponsor, after.demands[..oldest], tonight)
        - aired_by(sponsor, before.demands[..oldest], tonight)
      == before.used(sponsor, oldest, tonight) - before.used(sponsor, 0, tonight)
  }

  if oldest > 0 { planned_becomes_aired(before, after, oldest - 1) }
}

// ## Adding up a plan

pub spec fn Plan.left_within(self, oldest: Int, games: Int) -> Int {
  if 0 < games <= 7 { @left_within(oldest, games - 1) + @left(oldest, games - 1) } else { 0 }
}

// Each usable slot is either taken or left.
pub proof fn slots_add_up(it: Plan, oldest: Size, games: Size) {
  require it.is_right() and oldest <= it.demands.size and games <= 7
  claim 0
    <= it.left_within(oldest, games)
    == slots_within(it.winners, it.free, games)
      - it.placements[..oldest].sum(older => within(older.by_game, games))

  if oldest > 0 {
    slots_add_up(it, oldest - 1, games)
    takes_from_what_is_left(it, oldest - 1, games)
  }
}

proof fn takes_from_what_is_left(it: Plan, at: Size, games: Size) {
  require it.is_right() and at < it.demands.size and games <= 7

  spec taken = within(it.placements[at].by_game, games)
  claim 0 <= it.left_within(at + 1, games) == it.left_within(at, games) - taken
  claim if it.has_no_limits() { taken == min(it.demands[at].owed, it.left_within(at, games)) }

  if games > 0 {
    takes_from_what_is_left(it, at, games - 1)
    one_turn(it, at, games - 1)
  }
}

pub proof fn oldest_fill_the_line(it: Plan, oldest: Size, games: Size) {
  require it.is_right() and it.has_no_limits() and oldest <= it.demands.size and games <= 7
  claim it.placements[..oldest].sum(older => within(older.by_game, games))
    == min(it.demands[..oldest].sum(older => older.owed), slots_within(it.winners, it.free, games))

  slots_add_up(it, 0, games)
  if oldest > 0 {
    oldest_fill_the_line(it, oldest - 1, games)
    takes_from_what_is_left(it, oldest - 1, games)
  }
}
