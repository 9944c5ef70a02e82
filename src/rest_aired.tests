// Marking the rest of tonight's list aired.
import calls { Seen }
import tasks
import test_tabs
import server/scenarios { TestClient, becomes_true, kill, start, wait }
import ./airings
import ./helpers {
  air, air_the_rest, aired, book_of, change_schedule, column, empty_series, log_results,
  mark_the_rest, new_series, plans, sell, staff,
}
import ./main { play }
import ../share/book { Ticket }

// Tonight's list is three for Acme and one for Zest.
fn acme_and_zest() -> (TestClient, TestClient, Text) {
  (pat, sam, id) = empty_series(slots: 4)
  for (sponsor, mentions) in [("Acme", 3), ("Zest", 6)] { _ = sell(sam, id, sponsor, mentions) }
  (pat, sam, id)
}

test "the longest list is logged whole, and is still there after a restart" with scenarios {
  set_time_limit(2m)
  play(() => {
    (pat, sam, id) = empty_series(slots: 4)
    change_schedule(pat, id, it => {
      for edit game in it.games { game.slots = 60 }
    })

    for number in 1..=61 { _ = sell(sam, id, "Sponsor {number}", 1) }
    _ = air_the_rest(pat, id)
    (book, logged) = (book_of(pat, id), pat.send(Server.airings.all(id)))
    expect logged.size == 60 and book.entries[..60].all(it => it.status() == "Delivered")
    expect plans(pat, id)[60] == "Sponsor 61 0-1 Safe"

    kill()
    start([])
    expect book_of(pat, id) == book and pat.send(Server.airings.all(id)) == logged
  })
}

test "it logs all of them or none, even if the server crashes or its disk fails" with scenarios {
  play(() => {
    (pat, _, id) = acme_and_zest()
    marking = Server.airings.log_rest(id, Seen.of(book_of(pat, id).tickets_to_go()))
    same_call = pat.with_header("idempotency-key", "the-rest")
    _ = simulate(() => same_call.post_call(marking))
    found = (aired(pat, id), pat.send(Server.airings.all(id)).size)
    expect found == ([0, 0], 0) or found == ([3, 1], 4)
    same_call.send(marking)
    expect aired(pat, id) == [3, 1] and pat.send(Server.airings.all(id)).size == 4
  })
}

test "when two producers mark the rest and a third ticks at once, only one of them counts"
    with scenarios {
  play(() => {
    (pat, _, id) = acme_and_zest()
    tickets = book_of(pat, id).tickets_to_go()
    producers = [copy pat, staff("quinn", :producer), staff("ray", :producer)]
    replies = simulate(only: [], () => tasks.map_index(3, i => if i == 2 {
      producers[i].post_call(Server.airings.log(Seen.of(tickets[3]), 1))
    } else {
      producers[i].post_call(Server.airings.log_rest(id, Seen.of(tickets)))
    }))

    expect replies.count(reply => reply.status() == 200) == 1
    expect aired(pat, id) == if replies[2].status() == 200 { [0, 1] } else { [3, 1] }
  })
}

test "anything but tonight's whole list is refused, and logs nothing" with scenarios {
  play(() => {
    (pat, sam, id) = acme_and_zest()
    other_id = new_series(pat, slots: 3)
    _ = sell(sam, other_id, "Acme", 4)
    tickets = book_of(pat, id).tickets_to_go()
    wrong_lists: List<List<Ticket>> = [
      [],
      tickets[..3],
      tickets + [tickets[3]],
      book_of(pat, other_id).tickets_to_go(),
    ]
    for list in wrong_lists {
      expect pat.send(Server.airings.log_rest(id, Seen.of(list))) fails e
        and e.message.starts_with("The list has changed")
    }

    expect aired(pat, id) == [0, 0] and aired(pat, other_id) == [0]
  })
}

test "an undo that names a mention that isn't in the log takes back nothing" with scenarios {
  play(() => {
    (pat, _, id) = acme_and_zest()
    tickets = air_the_rest(pat, id)
    unlogged = Ticket { ..tickets[3], number: 2 }
    expect pat.send(Server.airings.undo(tickets + [unlogged])) fails e and e.kind is :not_found
    expect aired(pat, id) == [3, 1]
  })
}

test "a repeated undo leaves the mentions that have been logged since" with scenarios {
  play(() => {
    (pat, _, id) = acme_and_zest()
    undoing = Server.airings.undo(air_the_rest(pat, id))
    pat.send(undoing)
    expect aired(pat, id) == [0, 0]
    _ = air_the_rest(pat, id)
    pat.send(undoing)
    expect aired(pat, id) == [3, 1]
  })
}

test "nobody but a producer marks the rest aired, or undoes that" with scenarios {
  play(() => {
    ((pat, _, id), other) = (acme_and_zest(), staff("ann", each(:sales, :announcer)))
    marking = Server.airings.log_rest(id, Seen.of(book_of(pat, id).tickets_to_go()))
    expect other.send(marking) fails e and e.kind is :forbidden
    expect aired(pat, id) == [0, 0]
    expect other.send(Server.airings.undo(air_the_rest(pat, id))) fails e and e.kind is :forbidden
    expect aired(pat, id) == [3, 1]
  })
}

// ## Through the page

const the_button = "Mark the rest aired"

test "one button logs the rest of the list, once it's confirmed" with scenarios, test_tabs {
  play(() => {
    (pat, _, id) = acme_and_zest()
    tab = pat.open_tab("/series/{id}")
    tab.click(the_button)
    expect tab.is_visible("Mark 4 mentions as aired in Game 1?")
    tab.click("Cancel")
    expect pat.send(Server.airings.all(id)).is_empty()

    wait(1h)
    pressed_at = Clock.now().ms()  // The log's times are whole milliseconds.
    mark_the_rest(tab)
    expect tab.is_visible("Logged 4 mentions.") and tab.count("Undo") == 1
    expect tab.is_visible("4 aired · 0 to go · 0 open") and not tab.is_visible(the_button)
    expect tab.is_visible("Tonight: Game 1")
    expect aired(pat, id) == [3, 1] and plans(pat, id) == ["Acme  Delivered", "Zest 0-4-1 Safe"]
    expect pat.send(Server.airings.all(id)).all(it => pressed_at <= it.at.ms() <= Clock.now().ms())

    tab.click("Booth")
    expect tab.is_visible("There's nothing left to read.")
    tab.click("Log")
    expect column(tab, 1) == ["Zest", "Acme", "Acme", "Acme"]
    expect column(tab, 2) == ["Game 1"; 4] and column(tab, 4) == ["Lead producer"; 4]
  })
}

test "a slot that the limits left open stays open" with scenarios, test_tabs {
  play(() => {
    (pat, sam, id) = empty_series(slots: 4, most_per_sponsor: 2)
    for (sponsor, mentions) in [("Cola", 3), ("Acme", 1), ("COLA", 2)] {
      _ = sell(sam, id, sponsor, mentions)
    }

    tab = pat.open_tab("/series/{id}")
    mark_the_rest(tab)
    expect tab.is_visible("3 aired · 0 to go · 1 open") and not tab.is_visible(the_button)
    expect aired(pat, id) == [2, 1, 0]
    expect plans(pat, id) == ["Cola (no. 1) 0-1 Safe", "Acme  Delivered", "COLA (no. 3) 0-1-1 Safe"]
    tab.click("Log")
    expect column(tab, 1) == ["Acme", "Cola (no. 1)", "Cola (no. 1)"]
  })
}

test "Undo leaves the mention that was ticked by hand" with scenarios, test_tabs {
  play(() => {
    (pat, _, id) = acme_and_zest()
    tab = pat.open_tab("/series/{id}")
    tab.click("Mark aired: Acme")
    mark_the_rest(tab)
    expect tab.is_visible("Logged 3 mentions.") and not tab.is_visible("Logged a mention of Acme.")
    tab.click("Undo")
    expect aired(pat, id) == [1, 0] and tab.is_visible("1 aired · 3 to go · 0 open")
    tab.click("Log")
    expect column(tab, 5) == List.filled(3, Text("Taken back by Lead producer")) + ["Aired"]
  })
}

test "after an Undo, the next tick isn't taken for one from an old screen"
    with scenarios, test_tabs {
  play(() => {
    (pat, _, id) = acme_and_zest()
    tab = pat.open_tab("/series/{id}")
    mark_the_rest(tab)
    tab.click("Undo")
    wait(5s)
    for sponsor in ["Zest", "Acme"] { tab.click("Mark aired: {sponsor}") }
    expect aired(pat, id) == [1, 1]
  })
}

test "a row can be taken back by itself, and the button follows the list and the game"
    with scenarios, test_tabs {
  play(() => {
    (pat, _, id) = acme_and_zest()
    tab = pat.open_tab("/series/{id}")
    mark_the_rest(tab)
    tab.click("Log")
    tab.click("Take back airing 1 of Zest")
    tab.click("Take it back")
    tab.click("Tonight")
    tab.click(the_button)
    expect tab.is_visible("Mark 1 mention as aired in Game 1?")
    tab.click("Cancel")

    tab.click("Log the result")
    tab.click("Ridge won")
    tab.click(the_button)
    expect tab.is_visible("Mark 4 mentions as aired in Game 2?")
    tab.click("Mark as aired")
    expect aired(pat, id) == [3, 4] and plans(pat, id)[1] == "Zest 0-0-2 Safe"
  })
}

test "only a producer has the button, and only while there's a mention to go"
    with scenarios, test_tabs {
  play(() => {
    (pat, sam, id) = empty_series(slots: 4)
    (truck, office) = (pat.open_tab("/series/{id}"), sam.open_tab("/series/{id}"))
    expect not truck.is_visible(the_button)
    _ = sell(sam, id, "Acme", 3)
    wait(5s)
    expect truck.is_visible(the_button)
    expect office.is_visible("0 of 3 aired") and not office.is_visible(the_button)
    log_results(pat, id, "1111")
    wait(5s)
    expect truck.is_visible("The series is over") and not truck.is_visible(the_button)
  })
}

test "a change that the screen showed before the press doesn't stop it" with scenarios, test_tabs {
  play(() => {
    (pat, _, id) = acme_and_zest()
    tab = staff("quinn", :producer).open_tab("/series/{id}")
    for _ in 0..3 { air(pat, id, "Acme", 1) }
    expect becomes_true(15s, () => tab.is_visible("3 aired · 1 to go · 0 open"))
    mark_the_rest(tab)
    expect tab.is_visible("Logged 1 mention.") and aired(pat, id) == [3, 1]
  })
}

test "the rest counts once and can be undone, whatever the network does" with scenarios, test_tabs {
  play(() => {
    (pat, _, id) = acme_and_zest()
    tab = pat.open_tab("/series/{id}")
    tab.click(the_button)
    tab.set_network(each(:lost_request(1), :lost_reply(1), :repeat(5s), :late_reply(3s)))
    tab.double_click("Mark as aired")
    expect becomes_true(45s, () => tab.is_visible("Logged 4 mentions."))
    expect aired(pat, id) == [3, 1]
    tab.click("Undo")
    wait(45s)
    expect aired(pat, id) == [0, 0] and pat.send(Server.airings.all(id)).size == 4
  })
}
