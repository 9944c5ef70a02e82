// These tests break each rule on purpose. The mutations never do, so nothing else would notice if a
// rule were weakened or removed.

const finals = Series { title: "Finals", first_team: "Ridge", second_team: "Harbor" }

const stamp = Stamp { by: "ann", at: Moment.epoch() }
const acme = Promise { sponsor: "Acme", script: "", made: stamp, promised: 3 }
const anns_cut = Cut { made: stamp, from: 3, to: 2 }
const cut_acme = Promise { ..acme, promised: 2, aired: 1, cuts: [anns_cut] }
const anns_change = SponsorChange { made: stamp, from: "Bolt", to: "Volt", cuts_before: 0 }
const volt = Promise { ..acme, sponsor: "Volt", sponsor_changes: [anns_change] }
const anns_limit = LimitChange { made: stamp, from: none, to: 2, others_before: 0 }

// Game 1 is over, and one of Acme's mentions has aired in Game 2.
fn sample_state() -> State {
  var sample = State {}
  sample.series.insert("finals", Series { ..finals, winners: [:first] })
  for number in 1..=7 { sample.games.insert(("finals", number), Game { slots: 3 }) }
  sample.put_promise("finals", "acme", acme)
  sample.put_promise("finals", "bolt", Promise { ..acme, sponsor: "Bolt" })
  force_airing(edit sample, 1, 2)
  sample
}

// The same, once that mention has been taken back.
fn taken_back_state() -> State {
  var undone = sample_state()
  undone.airings.put(("acme", 1), Airing { ..airing_in(2), taken_back: stamp })
  undone.put_promise("finals", "acme", acme)
  undone.games.put(("finals", 2), Game { slots: 3 })
  undone
}

fn airing_in(game: GameNumber) -> Airing {
  Airing { series_id: "finals", promise_id: "acme", game, logged: stamp }
}

// Logs one of Acme's mentions, without any of the mutation's checks.
fn force_airing(edit db: State, number: Size, game: GameNumber) {
  db.airings.put(("acme", number), airing_in(game))
  db.put_promise("finals", "acme", Promise { ..acme, aired: number })
  _ = db.games.update(("finals", game), it => { it.aired += 1 })
}

// Returns the name of the first rule that's broken if Ann, who has this role, makes this edit.
fn broken_rule(role: Role, make_edit: fn(edit State)) -> Text? {
  broken_rule_from(sample_state(), role, make_edit)
}

fn broken_rule_from(before: State, role: Role, make_edit: fn(edit State)) -> Text? {
  var after = copy before, tx = saved_state.fake_tx("ann", Moment.epoch(), role.rank)
  make_edit(edit after)
  saved_state.run_rules(before, after, edit tx)
  tx.broken_rule.map(rule => "{rule.text()}")
}

test "only a producer can set someone else's name" {
  expect broken_rule(:sales, db => db.names.put("ann", "Ann")) is none
  expect broken_rule(:producer, db => db.names.put("bo", "Bo")) is none
  expect broken_rule(:sales, db => db.names.put("bo", "Bo"))
    == "only a producer can set someone else's name"
}

test "only a producer changes a series or its games" {
  expect broken_rule(:producer, db => db.series.put("other", finals)) is none
  expect broken_rule(each(:sales, :announcer), db => db.series.put("other", finals))
    == "only a producer changes a series or its games"
  expect broken_rule(:sales, db => db.games.put(("finals", 7), Game { slots: 9 }))
    == "only a producer changes a series or its games"
}

test "a new score or team has a later revision, and a new title needs none" {
  saved = Series { ..finals, winners: [:first] }
  expect broken_rule(:producer, db => db.series.put("finals", Series { ..saved, title: "Cup" }))
    is none
  changed = each(
    Series { ..saved, winners: [:second] },
    Series { ..saved, first_team: "Lakes" },
    Series { ..saved, second_team: "Lakes" },
    Series { ..saved, revision: -1 },
  )
  expect broken_rule(:producer, db => db.series.put("finals", changed))
    == "a new score or team has a later revision"
  expect broken_rule(:producer, db => db.series.put("finals", Series { ..changed, revision: 1 }))
    is none
}

test "only sales staff enter or change a promise" {
  (id, smaller) = each(("acme", cut_acme), ("new", Promise { ..acme, promised: 2 }))
  expect broken_rule(:sales, db => db.put_promise("finals", id, smaller)) is none
  expect broken_rule(each(:producer, :announcer), db => db.put_promise("finals", id, smaller))
    == "only sales staff enter or change a promise"
}

test "a promise never grows, and is never deleted" {
  larger = Promise { ..acme, promised: 4, aired: 1 }
  rule = "a promise never grows, and is never deleted"
  expect broken_rule(:sales, db => db.put_promise("finals", "acme", larger)) == rule
  expect broken_rule(:sales, db => db.promises.remove(("finals", "bolt"))) == rule
}

test "only a producer logs an airing" {
  expect broken_rule(:producer, db => force_airing(edit db, 2, 2)) is none
  expect broken_rule(each(:sales, :announcer), db => force_airing(edit db, 2, 2))
    == "only a producer logs an airing or takes one back"
}

test "the log is never rewritten" {
  forged = Airing { ..airing_in(2), logged: Stamp { ..stamp, by: "bo" } }
  expect broken_rule(:producer, db => db.airings.put(("acme", 1), forged))
    == "the log is never rewritten"
  erased = broken_rule(:producer, db => {
    db.airings.remove(("acme", 1))
    db.put_promise("finals", "acme", acme)
    db.games.put(("finals", 2), Game { slots: 3 })
  })

  expect erased == "the log is never rewritten"
}

test "the counts of what aired agree with the log" {
  expect broken_rule(:sales, db => db.put_promise("finals", "acme", Promise { ..acme, aired: 3 }))
    == "a promise has aired what the log says"
  expect broken_rule(:producer, db => db.games.put(("finals", 2), Game { slots: 3 }))
    == "a game has aired what the log says"
}

test "nothing airs in a game that the series hasn't reached" {
  rule = "nothing airs in a game that the series hasn't reached"
  expect broken_rule(:producer, db => force_airing(edit db, 2, 3)) == rule
  expect broken_rule(:producer, db => db.series.put("finals", Series { ..finals, revision: 1 }))
    == rule
}

fn swept_state() -> State {
  var over = sample_state()
  over.series.put("finals", Series { ..finals, winners: [:first, :first, :first, :first] })
  over
}

test "sales staff change no shortfall while a series is over, though they can change a script" {
  (over, rewritten) = (swept_state(), Promise { ..acme, script: "Acme!", aired: 1 })
  expect broken_rule_from(over, :sales, db => db.put_promise("finals", "acme", rewritten)) is none
  expect broken_rule_from(over, :producer, db => force_airing(edit db, 2, 2)) is none
  (id, changed) = each(("acme", cut_acme), ("bolt", volt), ("acme", Promise { ..acme, aired: 3 }))
  expect broken_rule_from(over, :sales, db => db.put_promise("finals", id, changed))
    == "sales staff change no shortfall while a series is over"
}

test "nothing is promised once a series is over" {
  series_id = each("finals", "no-such-series")
  expect broken_rule_from(swept_state(), :sales, db => db.put_promise(series_id, "new", acme))
    == "nothing is promised once a series is over"
}

test "a sponsor is fixed once a mention is logged, even if that's taken back" {
  rule = "a sponsor is fixed once a mention is logged"
  to_apex = SponsorChange { ..anns_change, from: "Acme", to: "Apex" }
  apex = Promise { ..acme, sponsor: "Apex", sponsor_changes: [to_apex] }
  expect broken_rule(:sales, db => db.put_promise("finals", "bolt", volt)) is none
  expect broken_rule(:sales, db => db.put_promise("finals", "acme", Promise { ..apex, aired: 1 }))
    == rule

  undone = taken_back_state()
  expect broken_rule_from(undone, :sales, db => db.put_promise("finals", "acme", apex)) == rule
}

test "each cut is recorded, with who made it" {
  rule = "each cut is recorded, with who made it"
  forged = each(
    Promise { ..cut_acme, cuts: [] },
    Promise { ..cut_acme, cuts: [Cut { ..anns_cut, made: Stamp { ..stamp, by: "bo" } }] },
    Promise { ..cut_acme, cuts: [Cut { ..anns_cut, from: 9 }] },
    Promise { ..cut_acme, promised: 1 },
    Promise { ..cut_acme, promised: 3 },
  )
  expect broken_rule(:sales, db => db.put_promise("finals", "acme", forged)) == rule
  expect broken_rule(:sales, db => db.put_promise("finals", "new", Promise {
    ..cut_acme,
    aired: 0,
  })) == rule
}

test "an earlier cut stays in the record" {
  var was_cut = sample_state()
  was_cut.put_promise("finals", "acme", cut_acme)
  second = Cut { made: stamp, from: 2, to: 1 }
  fair = Promise { ..cut_acme, promised: 1, cuts: [anns_cut, second] }
  expect broken_rule_from(was_cut, :sales, db => db.put_promise("finals", "acme", fair)) is none
  erased = each(Promise { ..cut_acme, cuts: [] }, Promise { ..fair, cuts: [second] })
  expect broken_rule_from(was_cut, :sales, db => db.put_promise("finals", "acme", erased))
    == "each cut is recorded, with who made it"
}

test "each change of sponsor is recorded, with who made it" {
  rule = "each change of sponsor is recorded, with who made it"
  record: List<SponsorChange> = each(
    [],
    [anns_change, anns_change],
    [SponsorChange { ..anns_change, made: Stamp { ..stamp, by: "bo" } }],
    [SponsorChange { ..anns_change, made: Stamp { ..stamp, at: stamp.at + 1h } }],
    [SponsorChange { ..anns_change, from: "Acme" }],
    [SponsorChange { ..anns_change, to: "Acme" }],
    [SponsorChange { ..anns_change, cuts_before: 1 }],
  )
  forged = Promise { ..volt, sponsor_changes: record }
  expect broken_rule(:sales, db => db.put_promise("finals", "bolt", forged)) == rule

  unchanged = Promise { ..volt, sponsor: "Bolt" }
  expect broken_rule(:sales, db => db.put_promise("finals", "bolt", unchanged)) == rule
  expect broken_rule(:sales, db => db.put_promise("finals", "new", volt)) == rule
}

test "an earlier change of sponsor stays in the record, even if the name is changed back" {
  var was_changed = sample_state()
  was_changed.put_promise("finals", "bolt", volt)
  back = SponsorChange { ..anns_change, from: "Volt", to: "Bolt" }
  fair = Promise { ..acme, sponsor: "Bolt", sponsor_changes: [anns_change, back] }
  expect broken_rule_from(was_changed, :sales, db => db.put_promise("finals", "bolt", fair)) is none
  altered = each(
    Promise { ..fair, sponsor_changes: [] },
    Promise { ..fair, sponsor_changes: [back] },
    Promise { ..volt, sponsor_changes: [] },
    Promise { ..volt, sponsor_changes: [SponsorChange { ..anns_change, from: "Acme" }] },
  )
  expect broken_rule_from(was_changed, :sales, db => db.put_promise("finals", "bolt", altered))
    == "each change of sponsor is recorded, with who made it"
}

test "each change of limit is recorded with who made it, and stays in the record" {
  rule = "each change of limit is recorded, with who made it"
  limited = Promise { ..acme, sponsor: "Bolt", most_per_game: 2, limit_changes: [anns_limit] }
  expect broken_rule(:sales, db => db.put_promise("finals", "bolt", limited)) is none
  expect broken_rule(:sales, db => db.put_promise("finals", "new", limited)) == rule

  var was_limited = sample_state()
  was_limited.put_promise("finals", "bolt", limited)
  record: List<LimitChange> = each(
    [],
    [anns_limit, anns_limit],
    [LimitChange { ..anns_limit, made: Stamp { ..stamp, by: "bo" } }],
    [LimitChange { ..anns_limit, from: 1 }],
    [LimitChange { ..anns_limit, to: 3 }],
    [LimitChange { ..anns_limit, others_before: 1 }],
  )
  forged = Promise { ..limited, limit_changes: record }
  for before in [sample_state(), was_limited] {
    expect broken_rule_from(before, :sales, db => db.put_promise("finals", "bolt", forged)) == rule
  }
}

test "a new promise joins the back of its own series' line" {
  var two_series = sample_state()
  two_series.series.put("earlier", finals)
  expect broken_rule_from(two_series, :sales, db => db.put_promise("earlier", "aaa", acme)) is none
  expect broken_rule(:sales, db => db.put_promise("finals", "cola", acme)) is none
  id = each("aaa", "axle")
  expect broken_rule(:sales, db => db.put_promise("finals", id, acme))
    == "a new promise joins the back of the line"
}

test "every promise is the insiders'" {
  expect broken_rule(:sales, db => db.promises.put(("finals", "new"), Private("ann", acme)))
    == "every promise is the insiders'"
}

test "a promise's airings are numbered from 1" {
  key = each(("acme", 0), ("acme", 3), ("bolt", 1))
  misfiled = broken_rule(:producer, db => {
    force_airing(edit db, 2, 2)
    db.airings.remove(("acme", 2))
    db.airings.put(key, airing_in(2))
  })

  expect misfiled == "a promise's airings are numbered from 1"
}

test "a producer can't change any one of a promise's terms" {
  bolt = Promise { ..acme, sponsor: "Bolt" }
  changed = each(
    Promise { ..bolt, sponsor: "Volt" },
    Promise { ..bolt, script: "Bolt!" },
    Promise { ..bolt, made: Stamp { ..stamp, by: "bo" } },
    Promise { ..bolt, promised: 2 },
    Promise { ..bolt, cuts: [anns_cut] },
    Promise { ..bolt, sponsor_changes: [anns_change] },
    Promise { ..bolt, most_per_game: 2 },
    Promise { ..bolt, limit_changes: [anns_limit] },
  )
  expect broken_rule(:producer, db => db.put_promise("finals", "bolt", changed))
    == "only sales staff enter or change a promise"
}

test "a mention that was taken back can't be made to count again" {
  expect broken_rule_from(taken_back_state(), :producer, db => force_airing(edit db, 1, 2))
    == "the log is never rewritten"
}

test "a series is never deleted" {
  expect broken_rule(:producer, db => db.series.remove("finals"))
    == "nothing airs in a game that the series hasn't reached"
}
