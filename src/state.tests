// These tests break each rule on purpose. The mutations never do, so nothing else would notice if a
// rule were weakened or removed.

const finals = Series { title: "Finals", first_team: "Harbor", second_team: "Ridge" }

const stamp = Stamp { by: "ann", at: Moment.epoch() }
const acme = Promise { sponsor: "Acme", script: "", made: stamp, promised: 3 }

fn sample_state() -> State {
  var sample = State {}
  sample.series.insert("finals", finals)
  sample.put_promise("finals", "acme", acme)
  sample
}

// Returns the name of the first rule that's broken if Ann, who has this role, makes this edit.
fn broken_rule(role: Role, make_edit: fn(edit State)) -> Text? {
  before = sample_state()
  var after = copy before, tx = saved_state.fake_tx("ann", Moment.epoch(), role.rank)
  make_edit(edit after)
  saved_state.run_rules(before, after, edit tx)
  tx.broken_rule.map(rule => "{rule.text()}")
}

test "only a producer can set someone else's name" {
  expect broken_rule(:sales, db => db.names.put("ann", "Ann")) is none
  expect broken_rule(:producer, db => db.names.put("bo", "Bo")) is none
  expect broken_rule(:sales, db => db.names.put("bo", "Bo"))
    == "only a producer can set someone else's name"
}

test "only a producer changes a series or its games" {
  expect broken_rule(:producer, db => db.series.put("other", finals)) is none
  expect broken_rule(each(:sales, :announcer), db => db.series.put("other", finals))
    == "only a producer changes a series or its games"
  expect broken_rule(:sales, db => db.games.put(("finals", 7), Game { slots: 9 }))
    == "only a producer changes a series or its games"
}

test "only sales staff enter or change a promise" {
  (id, smaller) = (each("acme", "new"), Promise { ..acme, promised: 2 })
  expect broken_rule(:sales, db => db.put_promise("finals", id, smaller)) is none
  expect broken_rule(each(:producer, :announcer), db => db.put_promise("finals", id, smaller))
    == "only sales staff enter or change a promise"
}
