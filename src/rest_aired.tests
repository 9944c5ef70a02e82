// Marking the rest of tonight's list aired.
import calls { Seen }
import tasks
import server/scenarios { TestClient, kill, start }
import ./airings { air_the_rest }
import ./limits { plans, series_with }
import ./main { play }
import ./people { staff }
import ./promises { book_of, sell }
import ./schedule { change_schedule }
import ./series { new_series }
import ../share/book { Ticket }

// Tonight's list is three for Acme and one for Zest.
fn acme_and_zest() -> (TestClient, TestClient, Text) {
  (pat, sam, id) = series_with(none)
  for (sponsor, mentions) in [("Acme", 3), ("Zest", 6)] { _ = sell(sam, id, sponsor, mentions) }
  (pat, sam, id)
}

fn aired(client: TestClient, id: Str) -> List<Int> {
  book_of(client, id).entries.map(it => Int(it.aired))
}

test "the longest list is logged whole, and is still there after a restart" with scenarios {
  set_time_limit(2m)
  play(() => {
    (pat, sam, id) = series_with(none)
    change_schedule(pat, id, it => {
      for edit game in it.games { game.slots = 60 }
    })

    for number in 1..=61 { _ = sell(sam, id, "Sponsor {number}", 1) }
    _ = air_the_rest(pat, id)
    (book, logged) = (book_of(pat, id), pat.send(Server.airings.all(id)))
    expect logged.size == 60 and book.entries[..60].all(it => it.status() == "Delivered")
    expect plans(pat, id)[60] == "Sponsor 61 0-1 Safe"

    kill()
    start([])
    expect book_of(pat, id) == book and pat.send(Server.airings.all(id)) == logged
  })
}

test "it logs all of them or none, even if the server crashes or its disk fails" with scenarios {
  play(() => {
    (pat, _, id) = acme_and_zest()
    marking = Server.airings.log_rest(id, Seen.of(book_of(pat, id).tickets_to_go()))
    same_call = pat.with_header("idempotency-key", "the-rest")
    _ = simulate(() => same_call.post_call(marking))
    found = (aired(pat, id), pat.send(Server.airings.all(id)).size)
    expect found == ([0, 0], 0) or found == ([3, 1], 4)
    same_call.send(marking)
    expect aired(pat, id) == [3, 1] and pat.send(Server.airings.all(id)).size == 4
  })
}

test "when two producers mark the rest and a third ticks at once, only one of them counts"
    with scenarios {
  play(() => {
    (pat, _, id) = acme_and_zest()
    tickets = book_of(pat, id).tickets_to_go()
    producers = [copy pat, staff("quinn", :producer), staff("ray", :producer)]
    replies = simulate(only: [], () => tasks.map_index(3, i => if i == 2 {
      producers[i].post_call(Server.airings.log(Seen.of(tickets[3]), 1))
    } else {
      producers[i].post_call(Server.airings.log_rest(id, Seen.of(tickets)))
    }))

    expect replies.count(reply => reply.status() == 200) == 1
    expect aired(pat, id) == if replies[2].status() == 200 { [0, 1] } else { [3, 1] }
  })
}

test "anything but tonight's whole list is refused, and logs nothing" with scenarios {
  play(() => {
    (pat, sam, id) = acme_and_zest()
    other_id = new_series(pat)
    _ = sell(sam, other_id, "Acme", 4)
    tickets = book_of(pat, id).tickets_to_go()
    wrong_lists: List<List<Ticket>> = [
      [],
      tickets[..3],
      tickets + [tickets[3]],
      book_of(pat, other_id).tickets_to_go(),
    ]
    for list in wrong_lists {
      expect pat.send(Server.airings.log_rest(id, Seen.of(list))) fails e
        and e.message.starts_with("The list has changed")
    }

    expect aired(pat, id) == [0, 0] and aired(pat, other_id) == [0]
  })
}

test "an undo that names a mention that isn't in the log takes back nothing" with scenarios {
  play(() => {
    (pat, _, id) = acme_and_zest()
    tickets = air_the_rest(pat, id)
    unlogged = Ticket { ..tickets[3], number: 2 }
    expect pat.send(Server.airings.undo(tickets + [unlogged])) fails e and e.kind is :not_found
    expect aired(pat, id) == [3, 1]
  })
}

test "a repeated undo leaves the mentions that have been logged since" with scenarios {
  play(() => {
    (pat, _, id) = acme_and_zest()
    undoing = Server.airings.undo(air_the_rest(pat, id))
    pat.send(undoing)
    expect aired(pat, id) == [0, 0]
    _ = air_the_rest(pat, id)
    pat.send(undoing)
    expect aired(pat, id) == [3, 1]
  })
}

test "nobody but a producer marks the rest aired, or undoes that" with scenarios {
  play(() => {
    ((pat, _, id), other) = (acme_and_zest(), staff("ann", each(:sales, :announcer)))
    marking = Server.airings.log_rest(id, Seen.of(book_of(pat, id).tickets_to_go()))
    expect other.send(marking) fails e and e.kind is :forbidden
    expect aired(pat, id) == [0, 0]
    expect other.send(Server.airings.undo(air_the_rest(pat, id))) fails e and e.kind is :forbidden
    expect aired(pat, id) == [3, 1]
  })
}
