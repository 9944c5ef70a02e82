// What the server saves, and the rules that it follows. Rows are held in memory, and each change is
// synced to a log on disk before the reply is sent.
part rows, rules

import time
import server/members
import server/private_rows { Private }
import server/saved_state
import server/store
import ../share/best_of_seven { GameNumber, Side, Winners, games_reached, is_over, most_games }
import ../share/planner { Limit }
import ./roles { Role }

// Promises are private to the producers and the sales staff together, who go by this name.
pub const insiders = "insiders"

pub type State {
  // By user id. Show these to others, and not email addresses.
  pub names: store.Table<Text, UserName> = store.Table(),
  pub series: store.Table<Text, Series> = store.Table(),      // by id
  pub games: store.Table<(Text, Int), Game> = store.Table(),  // by series and number

  // By series and id. An id sorts after earlier ones, so a series' oldest promise comes first.
  pub promises: store.Table<(Text, Text), Private<Promise>> = store.Table(),
  pub airings: store.Table<(Text, Int), Airing> = store.Table(),  // by promise and ticket number
}

pub State is store.Tables

pub fn State.add_promise(edit self, series_id: Str, id: Str, take promise: Promise) {
  @promises.insert((series_id, id), Private(insiders, promise))
}

pub fn State.put_promise(edit self, series_id: Str, id: Str, take promise: Promise) {
  @promises.put((series_id, id), Private(insiders, promise))
}

// A saved promise, as a claim reads it.
pub spec fn State.promise(self, series_id: Str, id: Str) -> Promise? {
  (try @promises.row((series_id, id))).read(private_rows.read_as(insiders))
}

pub spec fn State.differs_only_in_promise(self, was: State, series_id: Str, id: Str) -> Bool {
  @promises.differs_only_at(was.promises, (series_id, id))
    and identical(self, State { ..was, promises: @promises })
}

// `invariants` proves that this is true of every state that the server has.
pub spec fn State.has_numbered_log(self) -> Bool {
  every key: (Text, Int) {
    if @airings.row(key) is some(airing) {
      airing.promise_id == key.0 and 1 <= key.1 <= @airings.count_in(:under(key.0))
    }
  }
}

pub proof fn new_log_is_numbered() { claim State {}.has_numbered_log() }

// At a start, this shows the prover that the stored rows are numbered.
fn State.whole_log_is_numbered(self) -> Bool {
  claim if result { @has_numbered_log() }

  for (key, airing) in @airings.all().to_list() {
    if airing.promise_id != key.0 or not (1 <= key.1 <= @airings.count_under(key.0)) {
      return false
    }
  }

  true
}

// Returns a game that has mentions logged, though a series with these winners hasn't reached it.
pub fn State.stranded_game(self, series_id: Str, winners: [Side]) -> Int? {
  claim (result is none) == (every number in 1..=7 {
    number <= games_reached(winners) or (@games.row((series_id, number))?.aired else 0) == 0
  })

  for number in 1..=most_games {
    if number > games_reached(winners) and (@games.get((series_id, number))?.aired else 0) > 0 {
      return number
    }
  }

  none
}

pub const database = saved_state.Database<State>.new()

// Users sign in with an email address that they've shown is theirs. Their session is in a cookie.
pub const store_options: saved_state.Options = saved_state.Options {
  members: members.Options {
    token_transport: :cookie,
    names: :confirmed_emails,
    top_role: Role.producer.rank,  // So that a producer who leaves can be disabled by another.
  },
}

pub State is saved_state.Stored {
  keeps_members = true
  keeps_jobs = true
  staff_role = Role.producer.rank  // The lowest rank for an export that takes `Staff`.

  // This runs after every change, whichever mutation made it. If a rule is broken, nothing is
  // saved. Each `proved require` proves that no call can break the rule above it, and rules.stet
  // says just what each rule means.
  fn rules(before: State, after: State, edit tx: saved_state.Tx) {
    // A new table won't compile until it's listed here, as a reminder to give it rules.
    State { names: _, series: _, games: _, promises: _, airings: _ } = after

    change = Change { before, after, role: tx.role, stamp: Stamp(tx) }

    // People's names.
    tx.guard_rule("only a producer can set someone else's name", change.may_set_names())

    // The log, which `invariants` also ties to the counts of what aired.
    var kept =
      tx.keeps_rule("only a producer logs an airing or takes one back", change.may_edit_the_log())
    proved require kept
    kept = tx.keeps_rule("the log is never rewritten", change.only_adds_or_takes_back())
    proved require kept

    // A series and its games.
    kept = tx.keeps_rule("only a producer changes a series or its games", change.may_edit_series())
    proved require kept
    kept = tx.keeps_rule("a new score or team has a later revision", change.dates_old_scores())
    proved require kept

    // Promises. Joining the back isn't proved, since it rests on the order of the store's ids.
    kept = tx.keeps_rule("only sales staff enter or change a promise", change.may_set_terms())
    proved require kept
    kept = tx.keeps_rule("a promise never grows, and is never deleted", change.only_shrinks())
    proved require kept
    kept = tx.keeps_rule("nothing is promised once a series is over", change.promises_in_time())
    proved require kept
    kept = tx.keeps_rule(
      "sales staff change no shortfall while a series is over",
      change.keeps_shortfalls(),
    )
    proved require kept
    kept = tx.keeps_rule("every promise is the insiders'", change.keeps_promises_readable())
    proved require kept
    kept = tx.keeps_rule("a sponsor is fixed once a mention is logged", change.keeps_sponsors())
    proved require kept
    tx.guard_rule("a new promise joins the back of the line", change.joins_the_back())

    // A promise's three records of amendments.
    kept = tx.keeps_rule("each cut is recorded, with who made it", change.records_cuts())
    proved require kept
    kept = tx.keeps_rule(
      "each change of sponsor is recorded, with who made it",
      change.records_sponsors(),
    )
    proved require kept
    kept =
      tx.keeps_rule("each change of limit is recorded, with who made it", change.records_limits())
    proved require kept
    kept = tx.keeps_rule("what was first promised is never lost", change.keeps_originals())
    proved require kept
  }

  // These run after every change too, and a new release tests them on the rows that it starts with.
  fn invariants(before: State, after: State, edit checks: saved_state.Checks) {
    State { series, games, promises, airings, .. } = after

    reader = private_rows.read_as(insiders)
    promises_match_log = airings.totals_match(
      before.airings,
      key: airing => (airing.series_id, airing.promise_id),
      amount: airing => airing.mentions(),
      totals: promises,
      totals_before: before.promises,
      total: stored => stored.read(reader)?.aired else 0,
    )
    kept_promise_counts =
      checks.keeps_rule("a promise has aired what the log says", promises_match_log)
    proved require kept_promise_counts

    games_match_log = airings.totals_match(
      before.airings,
      key: airing => (airing.series_id, Int(airing.game)),
      amount: airing => airing.mentions(),
      totals: games,
      totals_before: before.games,
      total: game => game.aired,
    )
    kept_game_counts = checks.keeps_rule("a game has aired what the log says", games_match_log)
    proved require kept_game_counts

    // With a gap in its numbers, a promise's next ticket could be one that's already been used.
    log_is_numbered = airings.all_changes(before.airings, ((promise_id, number), _, now) => {
      now?.promise_id == promise_id and 1 <= number <= airings.count_under(promise_id)
    })

    starts_numbered = before.airings.size() > 0 or after.whole_log_is_numbered()
    checks.guard_rule(
      "a promise's airings are numbered from 1",
      log_is_numbered and starts_numbered,
    )
    proved require if before.has_numbered_log() and checks.have_passed() {
      after.has_numbered_log()
    }

    // This can be broken from either side, by logging an airing or by taking away a result.
    only_reached_games = games.all_changes(before.games, ((series_id, number), was, now) => {
      (now?.aired else 0) <= (was?.aired else 0)
        or (series.get(series_id) is some(its) and number <= games_reached(its.winners))
    })

    none_stranded = series.all_changes(before.series, (id, was, now) => {
      now is some(its)
        and (was?.winners == its.winners or after.stranded_game(id, its.winners) is none)
    })

    kept_reach = checks.keeps_rule(
      "nothing airs in a game that the series hasn't reached",
      only_reached_games and none_stranded,
    )
    proved require kept_reach
  }
}
