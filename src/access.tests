import calls { Edit, Seen }
import time
import server/access_test { Customer }
import server/request_search
import server/scenarios { TestClient, anonymous }
import server/two_worlds
import ./airings
import ./helpers {
  air, air_the_rest, book_of, change_schedule, cut_to, entry_of, id_of, limit_to, log_results,
  new_series, producer, score_of, sell, sold_series, staff,
}
import ./main { play }
import ./people
import ./promises { Wording }
import ./results
import ./schedule
import ./amendments

// This finds each export by itself, so one that's added later is tried too. The whole crew works on
// the same series, so what it checks is the roles, and that a stranger gets nothing.
test "each route refuses the roles that it isn't for" with scenarios {
  set_time_limit(5m)
  access_test.run(play, set_up_crew, [:shared("/*")])
}

test "no generated request breaks a rule or crashes" (seed: request_search.Seed) with scenarios {
  set_time_limit(5m)
  request_search.run(play, seed, set_up_crew)
}

test "only a producer can tell what someone's email address is" with scenarios {
  set_time_limit(5m)
  two_worlds.run(play, worlds => {
    (pat, sam, id) = sold_series()
    _ = worlds.secretly_either(
      owner: pat,
      outsiders: [sam, anonymous()],
      () => pat.post_call(Server.people.invite("Ann", "ann@example.com", :sales)),
      () => pat.post_call(Server.people.invite("Ann", "amy@example.com", :sales)),
    )
    try_unguessable_calls(sam, id)
  })
}

test "an announcer can't tell who else has been promised what" with scenarios {
  set_time_limit(5m)
  two_worlds.run(play, worlds => {
    ((_, sam, id), ava) = (sold_series(), staff("ava", :announcer))
    _ = worlds.secretly_either(
      owner: sam,
      outsiders: [ava, anonymous()],
      () => sam.post_call(
        Server.promises.make(id, Wording { sponsor: "Fizz", script: "a" }, 2, none)
      ),
      () => sam.post_call(
        Server.promises.make(id, Wording { sponsor: "Gulp", script: "b" }, 90, 1)
      ),
    )
    try_unguessable_calls(ava, id)
  })
}

// Tonight's list is three of Acme's mentions either way.
test "an announcer can't tell how many promises there are, what's owed or what aired earlier"
    with scenarios {
  set_time_limit(5m)
  two_worlds.run(play, worlds => {
    ((pat, sam, id), ava) = (sold_series(), staff("ava", :announcer))
    log_results(pat, id, "1")
    bolt = entry_of(pat, id, "Bolt")
    _ = worlds.secretly(owner: sam, outsiders: [ava, anonymous()], () => {
      cut_to(sam, id, "Acme", 3)
      pat.send(Server.airings.log(Seen.of(bolt.ticket), 1))
      sam.post_call(Server.promises.make(id, Wording { sponsor: "Fizz", script: "" }, 2, none))
    })

    try_unguessable_calls(ava, id)
  })
}

// two_worlds makes up every other call by itself, but can't guess a schedule, a ticket or a limit.
fn try_unguessable_calls(outsider: TestClient, id: Str) {
  saved = producer().send(Server.schedule.of(id))
  acme = entry_of(producer(), id, "Acme")
  to_go = book_of(producer(), id).tickets_to_go()
  for client in [copy outsider, anonymous()] {
    expect client.send(Server.schedule.save(id, Edit.of(saved, saved))) fails _
    expect client.send(Server.airings.log(Seen.of(acme.ticket), 1)) fails _
    expect client.send(Server.airings.log_rest(id, Seen.of(to_go))) fails _
    expect client.send(Server.airings.undo([acme.ticket])) fails e and e.kind is not :not_found

    // A seller may do this, and two_worlds compares the replies.
    _ = client.post_call(
      Server.amendments.set_limit(id, acme.id, Seen.of(acme.shown_limit()), none)
    )
  }
}

// These list what a role may use after `except`, so that a route that's added later is refused.
const closed_to_announcers = """
  /_calls/* except /_calls/account/* /_calls/reset/* /_calls/session /_calls/sign_out
  /_calls/series/list /_calls/series/one /_calls/booth/reads
  """

const closed_to_sales =
  "{closed_to_announcers} /_calls/promises/* /_calls/amendments/* /_calls/airings/all"

const closed_to_producers = "/_calls/promises/* /_calls/amendments/* except /_calls/promises/all"

fn set_up_crew(name: Str) -> Customer {
  (pat, seller) = (producer(), staff("seller-{name}", :sales))
  (announcer, leaver) = (staff("voice-{name}", :announcer), staff("left-{name}", :producer))
  pat.send(Server.people.set_disabled(id_of("left-{name}"), true))
  pat.send(Server.people.invite("Nobody", "unwanted-{name}@example.com", :sales))
  pat.send(Server.people.withdraw(id_of("unwanted-{name}")))
  work_on_a_series(pat, seller, "Sponsor {name}")
  Customer {
    people: [copy announcer],
    staff: [copy pat, copy seller],
    staff_only: ["/_calls/people/*"],
    refused: [
      (announcer, closed_to_announcers),
      (seller, closed_to_sales),
      (pat, closed_to_producers),
      (leaver, "/_calls/series/* /_calls/promises/* /_calls/booth/* /_calls/people/*"),
    ],
  }
}

// The generated requests are modeled on these. They leave the series one win from its end.
fn work_on_a_series(pat: TestClient, seller: TestClient, sponsor: Str) {
  id = new_series(pat, slots: 3)
  change_schedule(pat, id, it => {
    it.games[0].date = time.Date.parse("2027-03-01")
    it.games[0].most_per_sponsor = 2
  })

  made = sell(seller, id, sponsor, 4)
  wording = Wording { sponsor, script: made.script }
  _ = seller.send(Server.amendments.reword(id, made.id, Edit.of(wording, Wording {
    sponsor,
    script: "",
  })))

  cut_to(seller, id, sponsor, 3)
  limit_to(seller, id, sponsor, 2)
  air(pat, id, sponsor, 1)
  pat.send(Server.airings.undo(air_the_rest(pat, id)))
  log_results(pat, id, "1121")
  pat.send(Server.results.reopen(Seen.of(score_of(pat, id))))
  pat.send(Server.results.swap_winner(Seen.of(score_of(pat, id)), 3))
}
