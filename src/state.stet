// What the server saves, and the rules that it follows. Rows are held in memory, and each change is
// synced to a log on disk before the reply is sent.
part rows

import time
import server/members
import server/private_rows { Private }
import server/saved_state
import server/store
import ../share/best_of_seven { GameNumber, Side, Winners, games_reached, is_over, most_games }
import ../share/planner { Limit }
import ./roles { Role }

// Promises are private to the producers and the sales staff together, who go by this name.
pub const insiders = "insiders"

pub type State {
  // By user id. Show these to others, and not email addresses.
  pub names: store.Table<Text, UserName> = store.Table(),
  pub series: store.Table<Text, Series> = store.Table(),      // by id
  pub games: store.Table<(Text, Int), Game> = store.Table(),  // by series and number

  // By series and id. An id sorts after earlier ones, so a series' oldest promise comes first.
  pub promises: store.Table<(Text, Text), Private<Promise>> = store.Table(),
  pub airings: store.Table<(Text, Int), Airing> = store.Table(),  // by promise and ticket number
}

pub State is store.Tables

pub fn State.add_promise(edit self, series_id: Str, id: Str, take promise: Promise) {
  @promises.insert((series_id, id), Private(insiders, promise))
}

pub fn State.put_promise(edit self, series_id: Str, id: Str, take promise: Promise) {
  @promises.put((series_id, id), Private(insiders, promise))
}

// A saved promise, as a claim reads it.
pub spec fn State.promise(self, series_id: Str, id: Str) -> Promise? {
  (try @promises.row((series_id, id))).read(private_rows.read_as(insiders))
}

pub spec fn State.differs_only_in_promise(self, was: State, series_id: Str, id: Str) -> Bool {
  @promises.differs_only_at(was.promises, (series_id, id))
    and identical(self, State { ..was, promises: @promises })
}

// `invariants` proves that this is true of every state that the server has.
pub spec fn State.has_numbered_log(self) -> Bool {
  every key: (Text, Int) {
    if @airings.row(key) is some(airing) {
      airing.promise_id == key.0 and 1 <= key.1 <= @airings.count_in(:under(key.0))
    }
  }
}

pub proof fn new_log_is_numbered() { claim State {}.has_numbered_log() }

// At a start, this shows the prover that the stored rows are numbered.
fn State.whole_log_is_numbered(self) -> Bool {
  claim if result { @has_numbered_log() }

  for (key, airing) in @airings.all().to_list() {
    if airing.promise_id != key.0 or not (1 <= key.1 <= @airings.count_under(key.0)) {
      return false
    }
  }

  true
}

// Returns a game that has mentions logged, though a series with these winners hasn't reached it.
pub fn State.stranded_game(self, series_id: Str, winners: [Side]) -> Int? {
  claim (result is none) == (every number in 1..=7 {
    number <= games_reached(winners) or (@games.row((series_id, number))?.aired else 0) == 0
  })

  for number in 1..=most_games {
    if number > games_reached(winners) and (@games.get((series_id, number))?.aired else 0) > 0 {
      return number
    }
  }

  none
}

pub const database = saved_state.Database<State>.new()

// Users sign in with an email address that they've shown is theirs. Their session is in a cookie.
pub const store_options: saved_state.Options = saved_state.Options {
  members: members.Options {
    token_transport: :cookie,
    names: :confirmed_emails,
    top_role: Role.producer.rank,  // So that a producer who leaves can be disabled by another.
  },
}

pub State is saved_state.Stored {
  keeps_members = true
  keeps_jobs = true
  staff_role = Role.producer.rank  // The lowest rank for an export that takes `Staff`.

  // This runs after every change, whichever mutation made it. If a rule is broken, nothing is
  // saved.
  fn rules(before: State, after: State, edit tx: saved_state.Tx) {
    State { names, series, games, promises, airings } = after
    is_producer = tx.role == Role.producer.rank

    only_own_name = names.all_changes(before.names, (member_id, _, _) => member_id == tx.user_id)
    tx.guard_rule("only a producer can set someone else's name", only_own_name or is_producer)

    airings_by_producer = airings.all_changes(before.airings, (_, _, _) => is_producer)
    kept_airings =
      tx.keeps_rule("only a producer logs an airing or takes one back", airings_by_producer)
    proved require kept_airings

    series_by_producer = series.all_changes(before.series, (_, _, _) => is_producer)
      and games.all_changes(before.games, (_, _, _) => is_producer)
    kept_series = tx.keeps_rule("only a producer changes a series or its games", series_by_producer)
    proved require kept_series

    // A result is only accepted from a screen that has the latest revision.
    dates_old_scores = series.all_changes(before.series, (_, was, now) => {
      (some(earlier), some(later)) = (was, now) else return true
      later.revision > earlier.revision
        or (later.revision == earlier.revision and has_same_score(earlier, later))
    })

    kept_revisions = tx.keeps_rule("a new score or team has a later revision", dates_old_scores)
    proved require kept_revisions

    reader = private_rows.read_as(insiders)
    promises_by_sales = promises.all_changes(before.promises, (_, was, now) => {
      tx.role == Role.sales.rank or has_same_terms(was?.read(reader), now?.read(reader))
    })

    kept_sellers = tx.keeps_rule("only sales staff enter or change a promise", promises_by_sales)
    proved require kept_sellers

    only_shrinks = promises.all_changes(before.promises, (_, was, now) => {
      earlier = was?.read(reader) else return true
      now?.read(reader) is some(later) and later.promised <= earlier.promised
    })

    kept_sizes = tx.keeps_rule("a promise never grows, and is never deleted", only_shrinks)
    proved require kept_sizes

    log_is_kept = airings.all_changes(before.airings, (_, was, now) => {
      earlier = was else return true
      earlier.taken_back is none and now == Airing { ..earlier, taken_back: Stamp(tx) }
    })

    kept_log = tx.keeps_rule("the log is never rewritten", log_is_kept)
    proved require kept_log

    made_in_time = promises.all_changes(before.promises, ((series_id, _), was, _) => {
      was is not none or (series.get(series_id) is some(its) and not is_over(its.winners))
    })

    kept_deadline = tx.keeps_rule("nothing is promised once a series is over", made_in_time)
    proved require kept_deadline

    // A producer can still log what aired, and take it back.
    shortfalls_stand = promises.all_changes(before.promises, ((series_id, _), was, now) => {
      is_producer
        or not (before.series.get(series_id) is some(its) and is_over(its.winners))
        or has_same_balance(was?.read(reader), now?.read(reader))
    })

    kept_shortfalls =
      tx.keeps_rule("sales staff change no shortfall while a series is over", shortfalls_stand)
    proved require kept_shortfalls

    // This one isn't proved, since it rests on the order of the store's ids.
    joins_the_back = promises.all_changes(before.promises, (key, was, _) => {
      was is not none or before.promises.all().under(key.0).after(key).count() == 0
    })

    tx.guard_rule("a new promise joins the back of the line", joins_the_back)

    // The other rules can't see inside a promise that has any other owner.
    all_readable = promises.all_new_values(before.promises, it => it.owner, it => it == insiders)
    kept_owner = tx.keeps_rule("every promise is the insiders'", all_readable)
    proved require kept_owner

    // A mention that was taken back counts too, since it's still in the log.
    sponsor_is_fixed = promises.all_changes(before.promises, ((_, id), was, now) => {
      earlier = was?.read(reader) else return true
      now?.read(reader)?.sponsor == earlier.sponsor or airings.count_under(id) == 0
    })

    kept_sponsors = tx.keeps_rule("a sponsor is fixed once a mention is logged", sponsor_is_fixed)
    proved require kept_sponsors

    cuts_are_recorded = promises.all_changes(before.promises, (_, was, now) => {
      records_its_cut(was?.read(reader), now?.read(reader), tx)
    })

    kept_cuts = tx.keeps_rule("each cut is recorded, with who made it", cuts_are_recorded)
    proved require kept_cuts

    sponsors_are_recorded = promises.all_changes(before.promises, (_, was, now) => {
      records_its_sponsor(was?.read(reader), now?.read(reader), tx)
    })

    kept_sponsor_changes =
      tx.keeps_rule("each change of sponsor is recorded, with who made it", sponsors_are_recorded)
    proved require kept_sponsor_changes

    // This is the harm that those two records are there to prevent.
    keeps_the_original = promises.all_changes(before.promises, (_, was, now) => {
      later = now?.read(reader) else return false
      if was?.read(reader) is some(earlier) {
        later.first_sponsor() == earlier.first_sponsor()
          and later.first_promised() == earlier.first_promised()
      } else {
        later.first_sponsor() == later.sponsor and later.first_promised() == later.promised
      }
    })

    kept_originals = tx.keeps_rule("what was first promised is never lost", keeps_the_original)
    proved require kept_originals

    limits_are_recorded = promises.all_changes(before.promises, (_, was, now) => {
      records_its_limit(was?.read(reader), now?.read(reader), tx)
    })

    kept_limit_changes =
      tx.keeps_rule("each change of limit is recorded, with who made it", limits_are_recorded)
    proved require kept_limit_changes
  }

  // These run after every change too, and a new release tests them on the rows that it starts with.
  fn invariants(before: State, after: State, edit checks: saved_state.Checks) {
    State { series, games, promises, airings, .. } = after

    reader = private_rows.read_as(insiders)
    promises_match_log = airings.totals_match(
      before.airings,
      key: airing => (airing.series_id, airing.promise_id),
      amount: airing => airing.mentions(),
      totals: promises,
      totals_before: before.promises,
      total: stored => stored.read(reader)?.aired else 0,
    )
    kept_promise_counts =
      checks.keeps_rule("a promise has aired what the log says", promises_match_log)
    proved require kept_promise_counts

    games_match_log = airings.totals_match(
      before.airings,
      key: airing => (airing.series_id, Int(airing.game)),
      amount: airing => airing.mentions(),
      totals: games,
      totals_before: before.games,
      total: game => game.aired,
    )
    kept_game_counts = checks.keeps_rule("a game has aired what the log says", games_match_log)
    proved require kept_game_counts

    // With a gap in its numbers, a promise's next ticket could be one that's already been used.
    log_is_numbered = airings.all_changes(before.airings, ((promise_id, number), _, now) => {
      now?.promise_id == promise_id and 1 <= number <= airings.count_under(promise_id)
    })

    starts_numbered = before.airings.size() > 0 or after.whole_log_is_numbered()
    checks.guard_rule(
      "a promise's airings are numbered from 1",
      log_is_numbered and starts_numbered,
    )
    proved require if before.has_numbered_log() and checks.have_passed() {
      after.has_numbered_log()
    }

    // This can be broken from either side, by logging an airing or by taking away a result.
    only_reached_games = games.all_changes(before.games, ((series_id, number), was, now) => {
      (now?.aired else 0) <= (was?.aired else 0)
        or (series.get(series_id) is some(its) and number <= games_reached(its.winners))
    })

    none_stranded = series.all_changes(before.series, (id, was, now) => {
      now is some(its)
        and (was?.winners == its.winners or after.stranded_game(id, its.winners) is none)
    })

    kept_reach = checks.keeps_rule(
      "nothing airs in a game that the series hasn't reached",
      only_reached_games and none_stranded,
    )
    proved require kept_reach
  }
}

fn has_same_score(was: Series, now: Series) -> Bool {
  now.winners == was.winners
    and now.first_team == was.first_team
    and now.second_team == was.second_team
}

fn has_same_balance(was: Promise?, now: Promise?) -> Bool {
  (some(earlier), some(later)) = (was, now) else return false
  later.sponsor == earlier.sponsor
    and later.promised == earlier.promised
    and later.aired == earlier.aired
}

// Whether a promise is the same, apart from how much of it has aired.
pub fn has_same_terms(was: Promise?, now: Promise?) -> Bool {
  (some(earlier), some(later)) = (was, now) else return false
  later.sponsor == earlier.sponsor
    and later.script == earlier.script
    and later.made == earlier.made
    and later.promised == earlier.promised
    and later.cuts == earlier.cuts
    and later.sponsor_changes == earlier.sponsor_changes
    and later.most_per_game == earlier.most_per_game
    and later.limit_changes == earlier.limit_changes
}

// A promise's cuts gain a line when its total changes, and are otherwise left alone.
fn records_its_cut(was: Promise?, now: Promise?, tx: saved_state.Tx) -> Bool {
  later = now else return true
  earlier = was else return later.cuts.is_empty()
  if later.promised == earlier.promised { return later.cuts == earlier.cuts }
  later.cuts == earlier.cuts + [Cut { made: Stamp(tx), from: earlier.promised, to: later.promised }]
}

// The same goes for its changes of sponsor.
fn records_its_sponsor(was: Promise?, now: Promise?, tx: saved_state.Tx) -> Bool {
  later = now else return true
  earlier = was else return later.sponsor_changes.is_empty()
  if later.sponsor == earlier.sponsor { return later.sponsor_changes == earlier.sponsor_changes }
  change = SponsorChange {
    made: Stamp(tx),
    from: earlier.sponsor,
    to: later.sponsor,
    cuts_before: earlier.cuts.size,
  }

  later.sponsor_changes == earlier.sponsor_changes + [change]
}

// And for its changes of limit.
fn records_its_limit(was: Promise?, now: Promise?, tx: saved_state.Tx) -> Bool {
  later = now else return true
  earlier = was else return later.limit_changes.is_empty()
  if later.most_per_game == earlier.most_per_game {
    return later.limit_changes == earlier.limit_changes
  }

  change = LimitChange {
    made: Stamp(tx),
    from: earlier.most_per_game,
    to: later.most_per_game,
    others_before: earlier.cuts.size + earlier.sponsor_changes.size,
  }

  later.limit_changes == earlier.limit_changes + [change]
}
