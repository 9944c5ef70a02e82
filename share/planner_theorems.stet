// What's true of every plan that meets the specification.
part of planner

// The harm that must never happen: a sponsor is told that they're safe, and then the series ends
// before a game that one of their mentions was waiting for.
pub proof fn safe_promises_outlast_any_ending(
  whole_series: [Side],
  played: Size,
  free: PerGame,
  limits: GameLimits,
  demands: [Demand],
) {
  require is_over(whole_series) and played <= whole_series.size
  claim every it in plan(whole_series[..played], free, limits, demands) {
    if it.standing is :safe { it.is_done_within(whole_series.size) }
  }

  // Safe mentions are in certain games, and every ending has those.
  best_of_seven.certain_games_are_played(whole_series, played)
}

// What `plan` was given, and its placements. The theorems below are about those that meet
// `is_plan`.
pub spec data Plan {
  winners: [Side],
  free: PerGame,
  limits: GameLimits,
  demands: [Demand],
  placements: [Placement],
} where winners.size <= Size.max_items() and demands.size <= Size.max_items()

pub spec fn Plan.is_right(self) -> Bool { is_plan(@placements, @winners, @free, @limits, @demands) }

pub spec fn Plan.has_same_games(self, other: Plan) -> Bool {
  @winners == other.winners and @free == other.free and @limits == other.limits
}

// A new promise moves no older one.
pub proof fn a_sale_moves_nobody(before: Plan, after: Plan, sale: Demand) {
  require before.is_right() and after.is_right() and before.has_same_games(after)
  require after.demands == before.demands + [sale]
    and (every index in 0..7 { sale.aired[index] == 0 })
  claim after.placements[..before.placements.size] == before.placements

  oldest_are_alike(before, after, before.demands.size)
}

// A cut lets other promises move up, and some of them then use more of their sponsor's limit in an
// early game. Even so, it takes none of them out of Safe.
pub proof fn a_cut_undoes_no_sale(before: Plan, after: Plan, cut: Size, owed: Size) {
  require before.is_right() and after.is_right() and before.has_same_games(after)
  require cut < before.demands.size and owed <= before.demands[cut].owed
  require after.demands == before.demands.with_item_at(cut, Demand { ..before.demands[cut], owed })
  claim every i, it in before.placements {
    if i != cut and it.standing is :safe { after.placements[i].standing is :safe }
  }

  // A cut changes nothing that has aired, so the limits start out the same.
  same_airings(before.demands, after.demands, before.demands.size)
  nobody_falls_behind(before, after, certain_games(before.winners))
  prove every i, it in before.placements {
    if i != cut and it.standing is :safe { after.placements[i].standing is :safe }
  } by {
    is_safe_when_done(before, i)
    is_safe_when_done(after, i)
  }
}

// Once all of tonight's list has aired, nothing else moves up into tonight's game, even if the
// limits left some of its slots open.
pub proof fn airing_the_list_leaves_none_to_go(before: Plan, after: Plan) {
  require before.is_right() and after.is_right() and before.airs_tonight_as(after)
  claim every i in 0..after.placements.size { after.gets(i, before.winners.size) == 0 }

  spec index = before.winners.size
  spec all = before.demands.size
  planned_becomes_aired(before, after, all)

  // Whatever held a promise to its share before is now used up.
  prove every i in 0..all { after.gets(i, index) == 0 } by {
    gets_nothing_early(before, i, index)
    gets_nothing_early(after, i, index)
    one_turn(before, i, index)
    one_turn(after, i, index)
    turns_only_use_more(before, i + 1, all, index)
    turns_only_use_more(after, 0, i, index)
  }
}

// `after` plans the same promises, once each mention that this has in tonight's game has aired.
pub spec fn Plan.airs_tonight_as(self, after: Plan) -> Bool {
  index = @winners.size
  index < 7
    and not is_over(@winners)
    and (after.winners == @winners and after.limits == @limits)
    and after.free[index] == @free[index] - @placements.sum(it => it.by_game[index])
    and after.demands.size == @demands.size == @placements.size
    and (every i, it in after.demands {
      it.sponsor_key == @demands[i].sponsor_key
        and it.most_per_game == @demands[i].most_per_game
        and it.owed == @demands[i].owed - @gets(i, index)
        and it.aired[index] == @demands[i].aired[index] + @gets(i, index)
    })
}

// Where nobody has set a limit, each promise takes the slots that follow the older ones'.
pub proof fn without_limits_is_one_line(it: Plan, at: Size) {
  require it.is_right() and it.has_no_limits() and at < it.demands.size

  spec ahead = it.demands[..at].sum(older => older.owed)
  claim it.placements[at].is_in_line(it.winners, it.free, ahead, it.demands[at].owed)
  claim not it.placements[at].is_held_back

  prove every games in 0..=7 {
    within(it.placements[at].by_game, games)
      == min(it.demands[at].owed, max(0, slots_within(it.winners, it.free, games) - ahead))
  } by {
    oldest_fill_the_line(it, at, games)
    oldest_fill_the_line(it, at + 1, games)
  }
}

pub spec fn Plan.has_no_limits(self) -> Bool {
  (every index in 0..7 { @limits[index] is none })
    and (every it in @demands { it.most_per_game is none })
}

// Lay the usable slots out in a row, earliest first. Older promises take the first `ahead` of them,
// and this one takes the next `owed`, as far as the row goes. That leaves just one placement.
pub spec fn Placement.is_in_line(
  self,
  winners: [Side],
  free: PerGame,
  ahead: Int,
  owed: Int,
) -> Bool {
  @accounts_for(winners, owed)
    and (every games in 0..=7 {
      within(@by_game, games) == min(owed, max(0, slots_within(winners, free, games) - ahead))
    })
}
