// These tests break each rule on purpose. The mutations never do, so nothing else would notice if a
// rule were weakened or removed.

const finals = Series { title: "Finals", first_team: "Harbor", second_team: "Ridge" }

const stamp = Stamp { by: "ann", at: Moment.epoch() }
const acme = Promise { sponsor: "Acme", script: "", made: stamp, promised: 3 }

// Game 1 is over, and one of Acme's mentions has aired in Game 2.
fn sample_state() -> State {
  var sample = State {}
  sample.series.insert("finals", Series { ..finals, winners: [:first] })
  for number in 1..=7 { sample.games.insert(("finals", number), Game { slots: 3 }) }
  sample.put_promise("finals", "acme", acme)
  sample.put_promise("finals", "bolt", Promise { ..acme, sponsor: "Bolt" })
  force_airing(edit sample, 1, 2)
  sample
}

fn airing_in(game: GameNumber) -> Airing {
  Airing { series_id: "finals", promise_id: "acme", game, logged: stamp }
}

// Logs one of Acme's mentions, without any of the mutation's checks.
fn force_airing(edit db: State, number: Size, game: GameNumber) {
  db.airings.put(("acme", number), airing_in(game))
  db.put_promise("finals", "acme", Promise { ..acme, aired: number })
  _ = db.games.update(("finals", game), it => { it.aired += 1 })
}

// Returns the name of the first rule that's broken if Ann, who has this role, makes this edit.
fn broken_rule(role: Role, make_edit: fn(edit State)) -> Text? {
  before = sample_state()
  var after = copy before, tx = saved_state.fake_tx("ann", Moment.epoch(), role.rank)
  make_edit(edit after)
  saved_state.run_rules(before, after, edit tx)
  tx.broken_rule.map(rule => "{rule.text()}")
}

test "only a producer can set someone else's name" {
  expect broken_rule(:sales, db => db.names.put("ann", "Ann")) is none
  expect broken_rule(:producer, db => db.names.put("bo", "Bo")) is none
  expect broken_rule(:sales, db => db.names.put("bo", "Bo"))
    == "only a producer can set someone else's name"
}

test "only a producer changes a series or its games" {
  expect broken_rule(:producer, db => db.series.put("other", finals)) is none
  expect broken_rule(each(:sales, :announcer), db => db.series.put("other", finals))
    == "only a producer changes a series or its games"
  expect broken_rule(:sales, db => db.games.put(("finals", 7), Game { slots: 9 }))
    == "only a producer changes a series or its games"
}

test "only sales staff enter or change a promise" {
  (id, aired) = each(("acme", 1), ("new", 0))
  smaller = Promise { ..acme, promised: 2, aired }
  expect broken_rule(:sales, db => db.put_promise("finals", id, smaller)) is none
  expect broken_rule(each(:producer, :announcer), db => db.put_promise("finals", id, smaller))
    == "only sales staff enter or change a promise"
}

test "a promise never grows, and is never deleted" {
  larger = Promise { ..acme, promised: 4, aired: 1 }
  rule = "a promise never grows, and is never deleted"
  expect broken_rule(:sales, db => db.put_promise("finals", "acme", larger)) == rule
  expect broken_rule(:sales, db => db.promises.remove(("finals", "bolt"))) == rule
}

test "only a producer logs an airing" {
  expect broken_rule(:producer, db => force_airing(edit db, 2, 2)) is none
  expect broken_rule(each(:sales, :announcer), db => force_airing(edit db, 2, 2))
    == "only a producer logs an airing or takes one back"
}

test "the log is never rewritten" {
  forged = Airing { ..airing_in(2), logged: Stamp { ..stamp, by: "bo" } }
  expect broken_rule(:producer, db => db.airings.put(("acme", 1), forged))
    == "the log is never rewritten"
  erased = broken_rule(:producer, db => {
    db.airings.remove(("acme", 1))
    db.put_promise("finals", "acme", acme)
    db.games.put(("finals", 2), Game { slots: 3 })
  })

  expect erased == "the log is never rewritten"
}

test "the counts of what aired agree with the log" {
  expect broken_rule(:sales, db => db.put_promise("finals", "acme", Promise { ..acme, aired: 3 }))
    == "a promise has aired what the log says"
  expect broken_rule(:producer, db => db.games.put(("finals", 2), Game { slots: 3 }))
    == "a game has aired what the log says"
}

test "nothing airs in a game that the series hasn't reached" {
  rule = "nothing airs in a game that the series hasn't reached"
  expect broken_rule(:producer, db => force_airing(edit db, 2, 3)) == rule
  expect broken_rule(:producer, db => db.series.put("finals", finals)) == rule
}
