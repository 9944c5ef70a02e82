import tasks
import server/scenarios { TestClient, kill, start }
import ./main { play }
import ./people { staff }
import ./promises { book_of, sold_series }
import ./results { log_results, score_of }
import ./schedule { set_slots }
import ../share/book { Entry }

pub fn entry_of(client: TestClient, id: Str, sponsor: Str) -> Entry {
  book_of(client, id).entries.first_where(it => it.sponsor == sponsor) else panic("not listed")
}

// Logs one mention, from a screen that's up to date.
pub fn air(client: TestClient, id: Str, sponsor: Str, game: GameNumber) {
  client.send(Server.airings.log(Seen.of(entry_of(client, id, sponsor).ticket), game))
}

fn aired_and_owed(client: TestClient, id: Str, sponsor: Str) -> (Int, Int) {
  entry = entry_of(client, id, sponsor)
  (entry.aired, entry.owed)
}

test "an old screen can't pay off a mention again, even after a restart or a taking back"
    with scenarios {
  play(() => {
    (pat, _, id) = sold_series()
    ticket = entry_of(pat, id, "Acme").ticket
    old_screen = Server.airings.log(Seen.of(ticket), 1)
    pat.send(old_screen)
    kill()
    start([])
    expect pat.send(old_screen) fails e and e.message.contains("logged already")
    expect aired_and_owed(pat, id, "Acme") == (1, 3)

    for _ in 0..2 {
      pat.send(Server.airings.take_back(ticket.promise_id, ticket.number))
    }

    expect pat.send(old_screen) fails e and e.message.contains("logged already")
    expect aired_and_owed(pat, id, "Acme") == (0, 4) and book_of(pat, id).free[0] == 3
  })
}

test "when two producers log the same mention at once, it counts once" with scenarios {
  play(() => {
    (pat, _, id) = sold_series()
    logging = Server.airings.log(Seen.of(entry_of(pat, id, "Acme").ticket), 1)
    producers = [copy pat, staff("quinn", :producer)]
    replies = simulate(only: [], () => tasks.map_index(2, i => producers[i].post_call(logging)))
    expect replies.count(reply => reply.status() == 200) == 1
    expect aired_and_owed(pat, id, "Acme") == (1, 3)
  })
}

test "an airing is saved once and whole, even if the server crashes or its disk fails"
    with scenarios {
  play(() => {
    (pat, _, id) = sold_series()
    logging = Server.airings.log(Seen.of(entry_of(pat, id, "Acme").ticket), 1)
    same_call = pat.with_header("idempotency-key", "first-airing")
    _ = simulate(() => same_call.post_call(logging))
    same_call.send(logging)
    expect aired_and_owed(pat, id, "Acme") == (1, 3) and book_of(pat, id).free[0] == 2
  })
}

test "an airing needs a game that's been reached, a free slot and a mention that's owed"
    with scenarios {
  play(() => {
    (pat, _, id) = sold_series()
    expect air(pat, id, "Acme", 2) fails e and e.message == "The series hasn't reached Game 2."
    for _ in 0..3 { air(pat, id, "Acme", 1) }
    expect air(pat, id, "Acme", 1) fails e and e.message.starts_with("Game 1 is full.")
    log_results(pat, id, "1111")
    air(pat, id, "Acme", 2)
    expect air(pat, id, "Acme", 2) fails e and e.message == "Nothing more is owed on that promise."
    expect air(pat, id, "Bolt", 5) fails e and e.message == "The series hasn't reached Game 5."
  })
}

test "no correction takes away a game or a slot that a mention aired in" with scenarios {
  play(() => {
    (pat, _, id) = sold_series()
    log_results(pat, id, "1112")
    air(pat, id, "Acme", 5)
    seen = Seen.of(score_of(pat, id))
    refusal = "Game 5 has mentions logged. Take those back first."
    expect pat.send(Server.results.reopen(seen)) fails e and e.message == refusal
    expect pat.send(Server.results.swap_winner(seen, 4)) fails e and e.message == refusal
    expect set_slots(pat, id, 5, 0) fails e and e.message == "This game has already aired 1."
    set_slots(pat, id, 5, 1)
  })
}

test "nobody but a producer logs an airing or takes one back" with scenarios {
  play(() => {
    ((pat, _, id), other) = (sold_series(), staff("ann", each(:sales, :announcer)))
    air(pat, id, "Acme", 1)
    acme = entry_of(pat, id, "Acme")
    expect other.send(Server.airings.log(Seen.of(acme.ticket), 1)) fails e and e.kind is :forbidden
    expect other.send(Server.airings.take_back(acme.id, 1)) fails e and e.kind is :forbidden
  })
}
