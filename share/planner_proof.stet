// The steps behind the planner's theorems that compare two plans, or that add up a whole one.
part of planner

pub spec fn Plan.gets(self, at: Int, index: Int) -> Int { @placements[at].by_game[index] }

pub spec fn Plan.still_owes(self, at: Int, index: Int) -> Int {
  @demands[at].owed - within(@placements[at].by_game, index)
}

pub spec fn Plan.left(self, oldest: Int, index: Int) -> Int {
  if not (0 <= oldest <= @placements.size) { return 0 }
  slots_left(@placements[..oldest], @winners, @free, index)
}

pub spec fn Plan.used(self, sponsor: Text?, oldest: Int, index: Int) -> Int {
  used_by(sponsor, @demands, @placements[..oldest], index)
}

// What happens when one promise has its turn at one game.
pub proof fn one_turn(it: Plan, at: Int, index: Int) {
  require it.is_right() and 0 <= at < it.demands.size and 0 <= index < 7

  spec demand = it.demands[at]
  spec wanted = min(it.still_owes(at, index), it.left(at, index))
  claim it.gets(at, index) == capped(
    capped(wanted, demand.most_per_game, demand.aired[index]),
    it.limits[index],
    it.used(demand.sponsor_key, at, index),
  )
  claim 0 <= it.still_owes(at, index + 1) == it.still_owes(at, index) - it.gets(at, index)
  claim 0 <= it.left(at + 1, index) == it.left(at, index) - it.gets(at, index)
  claim every sponsor: Text? {
    it.used(sponsor, at + 1, index)
      == it.used(sponsor, at, index)
        + if sponsor == demand.sponsor_key { it.gets(at, index) } else { 0 }
  }
}

proof fn is_safe_when_done(it: Plan, at: Int) {
  require it.is_right() and 0 <= at < it.demands.size

  spec uncertain = it.still_owes(at, certain_games(it.winners))
  claim uncertain >= 0
  claim (it.placements[at].standing is :safe) == (it.demands[at].owed > 0 and uncertain == 0)
}

pub spec fn differs_only_in_owed(one: Demand, other: Demand) -> Bool {
  one.sponsor_key == other.sponsor_key
    and one.most_per_game == other.most_per_game
    and one.aired == other.aired
}

pub spec fn have_same_airings(some_demands: [Demand], others: [Demand]) -> Bool {
  every sponsor: Text? {
    every index in 0..7 {
      aired_by(sponsor, some_demands, index) == aired_by(sponsor, others, index)
    }
  }
}

pub proof fn same_airings(some_demands: [Demand], others: [Demand], oldest: Size) {
  require oldest <= some_demands.size == others.size
  require every i, it in some_demands {
    it.sponsor_key == others[i].sponsor_key and it.aired == others[i].aired
  }

  claim have_same_airings(some_demands[..oldest], others[..oldest])

  if oldest > 0 { same_airings(some_demands, others, oldest - 1) }
}

// ## Planning afresh

// `later` plans the games after its results, for what the oldest promises would then be owed.
pub spec fn Plan.goes_on_as(self, later: Plan, oldest: Int) -> Bool {
  @is_right()
    and later.is_right()
    and (@free == later.free and @limits == later.limits)
    and (@winners.size <= later.winners.size and is_over(@winners) == is_over(later.winners))
    and (0 <= oldest <= @demands.size and oldest <= later.demands.size)
    and have_same_airings(@demands, later.demands)
    and (every i in 0..oldest {
      differs_only_in_owed(@demands[i], later.demands[i])
        and later.demands[i].owed == @still_owes(i, later.winners.size)
    })
}

spec fn Plan.leaves_the_same(self, later: Plan, oldest: Int) -> Bool {
  every index in later.winners.size..7 {
    @left(oldest, index) == later.left(oldest, index)
      and (every sponsor: Text? {
        @used(sponsor, oldest, index) == later.used(sponsor, oldest, index)
      })
  }
}

// Each of those promises then gets the same in each of those games.
pub proof fn replanning_moves_nobody(first: Plan, later: Plan, oldest: Size) {
  require first.goes_on_as(later, oldest)
  claim first.leaves_the_same(later, oldest)
  claim every i in 0..oldest {
    every index in later.winners.size..=7 {
      first.still_owes(i, index) == later.still_owes(i, index)
    }
  }

  if oldest > 0 {
    at = oldest - 1
    replanning_moves_nobody(first, later, at)
    prove every index in later.winners.size..=7 {
      first.still_owes(at, index) == later.still_owes(at, index)
    } by {
      keeps_pace(first, later, at, index)
    }

    prove every index in later.winners.size..7 {
      first.left(oldest, index) == later.left(oldest, index)
        and (every sponsor: Text? {
          first.used(sponsor, oldest, index) == later.used(sponsor, oldest, index)
        })
    } by {
      one_turn(first, at, index)
      one_turn(later, at, index)
    }
  }
}

proof fn keeps_pace(first: Plan, later: Plan, at: Size, index: Int) {
  require first.goes_on_as(later, at + 1) and first.leaves_the_same(later, at)
  require later.winners.size <= index <= 7
  claim first.still_owes(at, index) == later.still_owes(at, index)

  if index > later.winners.size {
    keeps_pace(first, later, at, index - 1)
    one_turn(first, at, index - 1)
    one_turn(later, at, index - 1)
  } else {
    gets_nothing_early(later, at, index)
  }
}

pub proof fn gets_nothing_early(it: Plan, at: Size, index: Size) {
  require it.is_right() and at < it.demands.size
  require index <= it.winners.size or is_over(it.winners)
  claim it.still_owes(at, index) == it.demands[at].owed

  if index > 0 { gets_nothing_early(it, at, index - 1) }
}

// A promise's placement doesn't depend on what newer ones are owed, or on their limits.
pub proof fn oldest_are_alike(one: Plan, other: Plan, oldest: Size) {
  require one.is_right() and other.is_right() and one.has_same_games(other)
  require oldest <= one.demands.size and oldest <= other.demands.size
  require every i in 0..oldest { one.demands[i] == other.demands[i] }
  require have_same_airings(one.demands, other.demands)
  claim one.placements[..oldest] == other.placements[..oldest]

  if oldest > 0 {
    at = oldest - 1
    oldest_are_alike(one, other, at)
    prove every i in 0..oldest { one.still_owes(i, one.winners.size) == one.demands[i].owed } by {
      gets_nothing_early(one, i, one.winners.size)
    }

    replanning_moves_nobody(one, other, oldest)
    prove every index in 0..7 { one.gets(at, index) == other.gets(at, index) } by {
      one_turn(one, at, index)
    }

    same_mentions_same_placement(one, other, at)
  }
}

proof fn same_mentions_same_placement(one: Plan, other: Plan, at: Size) {
  require one.is_right() and other.is_right() and one.has_same_games(other)
  require at < one.demands.size and at < other.demands.size
  require one.demands[at].owed == other.demands[at].owed
  require one.placements[..at] == other.placements[..at]
  require every index in 0..7 { one.gets(at, index) == other.gets(at, index) }
  claim one.placements[at] == other.placements[at]

  prove one.placements[at].by_game == other.placements[at].by_game
  prove one.placements[at].unplaced == other.placements[at].unplaced
}

// ## Cuts
//
// Take one game, and suppose that no promise comes to it owing more than it did before the cut.
// While that game had a slot left, no sponsor has used more of it than before. So each promise is
// offered as much as it was, and doesn't leave owing more either.

spec fn Plan.is_cut_to(self, after: Plan) -> Bool {
  @is_right()
    and after.is_right()
    and @has_same_games(after)
    and @demands.size == after.demands.size
    and have_same_airings(@demands, after.demands)
    and (every i, it in @demands {
      differs_only_in_owed(it, after.demands[i]) and after.demands[i].owed <= it.owed
    })
}

spec fn Plan.owes_no_more(self, before: Plan, index: Int) -> Bool {
  every i in 0..@demands.size { @still_owes(i, index) <= before.still_owes(i, index) }
}

spec fn Plan.uses_no_more(self, before: Plan, oldest: Int, index: Int) -> Bool {
  every sponsor: Text? {
    @used(sponsor, oldest, index) <= before.used(sponsor, oldest, index)
  }
}

proof fn nobody_falls_behind(before: Plan, after: Plan, games: Size) {
  require before.is_cut_to(after) and games <= 7
  claim after.owes_no_more(before, games)

  if games > 0 {
    index = games - 1
    nobody_falls_behind(before, after, index)
    prove every i in 0..after.demands.size {
      after.still_owes(i, games) <= before.still_owes(i, games)
    } by {
      is_offered_as_much(before, after, i, index)
    }
  }
}

proof fn is_offered_as_much(before: Plan, after: Plan, at: Size, index: Size) {
  require before.is_cut_to(after) and at < before.demands.size and index < 7
  require after.owes_no_more(before, index)
  claim after.still_owes(at, index + 1) <= before.still_owes(at, index + 1)

  one_turn(before, at, index)
  one_turn(after, at, index)
  if before.left(at, index) > 0 {
    no_sponsor_uses_more(before, after, at, index)
    savings_add_up(before, after, at, index, [], at)
    all_savings_are_left(before, after, at, index)
  }
}

proof fn no_sponsor_uses_more(before: Plan, after: Plan, oldest: Size, index: Size) {
  require before.is_cut_to(after) and oldest <= before.demands.size and index < 7
  require after.owes_no_more(before, index) and before.left(oldest, index) > 0
  claim after.uses_no_more(before, oldest, index)

  if oldest > 0 {
    one_turn(before, oldest - 1, index)
    one_turn(after, oldest - 1, index)
    no_sponsor_uses_more(before, after, oldest - 1, index)
  }
}

// How many fewer slots the oldest promises take in a game, leaving out those of some sponsors.
spec fn savings(before: Plan, after: Plan, oldest: Int, index: Int, omitted: [Text?]) -> Int {
  if not (0 < oldest <= before.placements.size and oldest <= after.placements.size) { return 0 }
  if oldest > before.demands.size or not (0 <= index < 7) { return 0 }
  at = oldest - 1
  is_omitted = omitted.has(before.demands[at].sponsor_key)
  savings(before, after, at, index, omitted)
    + if is_omitted { 0 } else { before.gets(at, index) - after.gets(at, index) }
}

proof fn all_savings_are_left(before: Plan, after: Plan, oldest: Size, index: Size) {
  require before.is_cut_to(after) and oldest <= before.demands.size and index < 7
  claim after.left(oldest, index)
    == before.left(oldest, index) + savings(before, after, oldest, index, [])

  if oldest > 0 {
    one_turn(before, oldest - 1, index)
    one_turn(after, oldest - 1, index)
    all_savings_are_left(before, after, oldest - 1, index)
  }
}

// This takes out one sponsor at a time. Those of the promises from `rest` on are out already.
proof fn savings_add_up(
  before: Plan,
  after: Plan,
  oldest: Size,
  index: Size,
  omitted: [Text?],
  rest: Size,
) {
  require before.is_cut_to(after) and rest <= oldest <= before.demands.size and index < 7
  require after.uses_no_more(before, oldest, index)
  require every i in rest..oldest { omitted.has(before.demands[i].sponsor_key) }
  decreases rest
  claim savings(before, after, oldest, index, omitted) >= 0

  if rest > 0 {
    sponsor = before.demands[rest - 1].sponsor_key
    if omitted.has(sponsor) {
      savings_add_up(before, after, oldest, index, omitted, rest - 1)
    } else {
      savings_add_up(before, after, oldest, index, omitted + [sponsor], rest - 1)
      one_sponsors_savings(before, after, oldest, index, omitted, sponsor)
    }
  }
}

proof fn one_sponsors_savings(
  before: Plan,
  after: Plan,
  oldest: Size,
  index: Size,
  omitted: [Text?],
  sponsor: Text?,
) {
  require before.is_cut_to(after) and oldest <= before.demands.size and index < 7
  require not omitted.has(sponsor)
  claim savings(before, after, oldest, index, omitted)
      - savings(before, after, oldest, index, omitted + [sponsor])
    == before.used(sponsor, oldest, index) - after.used(sponsor, oldest, index)

  if oldest > 0 {
    // Both sides move by what the last of them gets, if it's this sponsor's.
    one_turn(before, oldest - 1, index)
    one_turn(after, oldest - 1, index)
    one_sponsors_savings(before, after, oldest - 1, index, omitted, sponsor)
  }
}

// ## Airing tonight's list

proof fn turns_only_use_more(it: Plan, fewer: Size, more: Size, index: Size) {
  require it.is_right() and fewer <= more <= it.demands.size and index < 7
  claim it.left(more, index) <= it.left(fewer, index)
  claim every sponsor: Text? {
    it.used(sponsor, more, index) >= it.used(sponsor, fewer, index)
  }

  if more > fewer { turns_only_use_more(it, fewer, more - 1, index) }
}

proof fn planned_becomes_aired(before: Plan, after: Plan, oldest: Size) {
  require before.is_right() and before.airs_tonight_as(after) and oldest <= before.demands.size

  spec tonight = before.winners.size
  claim every sponsor: Text? {
    aired_by(sponsor, after.demands[..oldest], tonight)
        - aired_by(sponsor, before.demands[..oldest], tonight)
      == before.used(sponsor, oldest, tonight) - before.used(sponsor, 0, tonight)
  }

  if oldest > 0 { planned_becomes_aired(before, after, oldest - 1) }
}

// ## Adding up a plan

pub spec fn Plan.left_within(self, oldest: Int, games: Int) -> Int {
  if 0 < games <= 7 { @left_within(oldest, games - 1) + @left(oldest, games - 1) } else { 0 }
}

// Each usable slot is either taken or left.
pub proof fn slots_add_up(it: Plan, oldest: Size, games: Size) {
  require it.is_right() and oldest <= it.demands.size and games <= 7
  claim 0
    <= it.left_within(oldest, games)
    == slots_within(it.winners, it.free, games)
      - it.placements[..oldest].sum(older => within(older.by_game, games))

  if oldest > 0 {
    slots_add_up(it, oldest - 1, games)
    takes_from_what_is_left(it, oldest - 1, games)
  }
}

proof fn takes_from_what_is_left(it: Plan, at: Size, games: Size) {
  require it.is_right() and at < it.demands.size and games <= 7

  spec taken = within(it.placements[at].by_game, games)
  claim 0 <= it.left_within(at + 1, games) == it.left_within(at, games) - taken
  claim if it.has_no_limits() { taken == min(it.demands[at].owed, it.left_within(at, games)) }

  if games > 0 {
    takes_from_what_is_left(it, at, games - 1)
    one_turn(it, at, games - 1)
  }
}

pub proof fn oldest_fill_the_line(it: Plan, oldest: Size, games: Size) {
  require it.is_right() and it.has_no_limits() and oldest <= it.demands.size and games <= 7
  claim it.placements[..oldest].sum(older => within(older.by_game, games))
    == min(it.demands[..oldest].sum(older => older.owed), slots_within(it.winners, it.free, games))

  slots_add_up(it, 0, games)
  if oldest > 0 {
    oldest_fill_the_line(it, oldest - 1, games)
    takes_from_what_is_left(it, oldest - 1, games)
  }
}
