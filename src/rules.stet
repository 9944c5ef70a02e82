// What each of the rules that `State.rules` lists means, in the same order.
part of state

// One call's edits, with who made them and in which role.
type Change { before: read State, after: read State, role: Int, stamp: Stamp }

fn Change.is_by(self, role: Role) -> Bool { @role == role.rank }

// ## People's names

fn Change.may_set_names(self) -> Bool {
  @is_by(:producer) or @after.names.all_changes(@before.names, (id, _, _) => id == @stamp.by)
}

// ## The log

fn Change.may_edit_the_log(self) -> Bool {
  @after.airings.all_changes(@before.airings, (_, _, _) => @is_by(:producer))
}

fn Change.only_adds_or_takes_back(self) -> Bool {
  @after.airings.all_changes(@before.airings, (_, was, now) => {
    earlier = was else return true
    earlier.taken_back is none and now == Airing { ..earlier, taken_back: @stamp }
  })
}

// ## A series and its games

fn Change.may_edit_series(self) -> Bool {
  @after.series.all_changes(@before.series, (_, _, _) => @is_by(:producer))
    and @after.games.all_changes(@before.games, (_, _, _) => @is_by(:producer))
}

// A result is only accepted from a screen that has the latest revision.
fn Change.dates_old_scores(self) -> Bool {
  @after.series.all_changes(@before.series, (_, was, now) => {
    (some(earlier), some(later)) = (was, now) else return true
    later.revision > earlier.revision
      or (later.revision == earlier.revision and has_same_score(earlier, later))
  })
}

fn has_same_score(was: Series, now: Series) -> Bool {
  now.winners == was.winners
    and now.first_team == was.first_team
    and now.second_team == was.second_team
}

// ## Promises

// Tests each promise that changed, given its series and id, and what it was and is now.
inline fn Change.all_promises(
  self,
  holds: fn((Text, Text), read Promise?, read Promise?) -> Bool,
) -> Bool {
  reader = private_rows.read_as(insiders)
  @after.promises.all_changes(@before.promises, (key, was, now) => {
    holds(key, was?.read(reader), now?.read(reader))
  })
}

fn Change.may_set_terms(self) -> Bool {
  @all_promises((_, was, now) => @is_by(:sales) or has_same_terms(was, now))
}

// Whether a promise is the same, apart from how much of it has aired.
pub fn has_same_terms(was: Promise?, now: Promise?) -> Bool {
  (some(earlier), some(later)) = (was, now) else return false
  later.sponsor == earlier.sponsor
    and later.script == earlier.script
    and later.made == earlier.made
    and later.promised == earlier.promised
    and later.cuts == earlier.cuts
    and later.sponsor_changes == earlier.sponsor_changes
    and later.most_per_game == earlier.most_per_game
    and later.limit_changes == earlier.limit_changes
}

fn Change.only_shrinks(self) -> Bool {
  @all_promises((_, was, now) => {
    earlier = was else return true
    now is some(later) and later.promised <= earlier.promised
  })
}

fn Change.promises_in_time(self) -> Bool {
  @after.promises.all_changes(@before.promises, ((series_id, _), was, _) => {
    was is not none or (@after.series.get(series_id) is some(its) and not is_over(its.winners))
  })
}

// A producer can still log what aired, and take it back.
fn Change.keeps_shortfalls(self) -> Bool {
  @all_promises(((series_id, _), was, now) => {
    @is_by(:producer)
      or not (@before.series.get(series_id) is some(its) and is_over(its.winners))
      or has_same_balance(was, now)
  })
}

fn has_same_balance(was: Promise?, now: Promise?) -> Bool {
  (some(earlier), some(later)) = (was, now) else return false
  later.sponsor == earlier.sponsor
    and later.promised == earlier.promised
    and later.aired == earlier.aired
}

// The other rules can't see inside a promise that has any other owner.
fn Change.keeps_promises_readable(self) -> Bool {
  @after.promises.all_new_values(@before.promises, it => it.owner, it => it == insiders)
}

// A mention that was taken back counts too, since it's still in the log.
fn Change.keeps_sponsors(self) -> Bool {
  @all_promises(((_, id), was, now) => {
    earlier = was else return true
    now?.sponsor == earlier.sponsor or @after.airings.count_under(id) == 0
  })
}

fn Change.joins_the_back(self) -> Bool {
  @after.promises.all_changes(@before.promises, (key, was, _) => {
    was is not none or @before.promises.all().under(key.0).after(key).count() == 0
  })
}

// ## A promise's three records of amendments

// A promise's cuts gain a line when its total changes, and are otherwise left alone.
fn Change.records_cuts(self) -> Bool {
  @all_promises((_, was, now) => {
    later = now else return true
    earlier = was else return later.cuts.is_empty()
    if later.promised == earlier.promised { return later.cuts == earlier.cuts }
    later.cuts == earlier.cuts + [Cut { made: @stamp, from: earlier.promised, to: later.promised }]
  })
}

// The same goes for its changes of sponsor.
fn Change.records_sponsors(self) -> Bool {
  @all_promises((_, was, now) => {
    later = now else return true
    earlier = was else return later.sponsor_changes.is_empty()
    if later.sponsor == earlier.sponsor { return later.sponsor_changes == earlier.sponsor_changes }
    line = SponsorChange {
      made: @stamp,
      from: earlier.sponsor,
      to: later.sponsor,
      cuts_before: earlier.cuts.size,
    }

    later.sponsor_changes == earlier.sponsor_changes + [line]
  })
}

// And for its changes of limit.
fn Change.records_limits(self) -> Bool {
  @all_promises((_, was, now) => {
    later = now else return true
    earlier = was else return later.limit_changes.is_empty()
    if later.most_per_game == earlier.most_per_game {
      return later.limit_changes == earlier.limit_changes
    }

    line = LimitChange {
      made: @stamp,
      from: earlier.most_per_game,
      to: later.most_per_game,
      others_before: earlier.cuts.size + earlier.sponsor_changes.size,
    }

    later.limit_changes == earlier.limit_changes + [line]
  })
}

// Losing that is the harm that the records of cuts and of sponsors are there to prevent.
fn Change.keeps_originals(self) -> Bool {
  @all_promises((_, was, now) => {
    later = now else return false
    if was is some(earlier) {
      later.first_sponsor() == earlier.first_sponsor()
        and later.first_promised() == earlier.first_promised()
    } else {
      later.first_sponsor() == later.sponsor and later.first_promised() == later.promised
    }
  })
}
