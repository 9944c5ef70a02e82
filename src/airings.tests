import tasks
import test_tabs { css }
import time
import server/scenarios { TestClient, becomes_true, kill, start, wait }
import ./helpers {
  air, book_of, change_schedule, change_wording, column, empty_series, entry_of, id_of, log_results,
  mark_the_rest, plans, score_of, sell, set_slots, sold_series, staff,
}
import ./main { play }
import ./people
import ./results

fn aired_and_owed(client: TestClient, id: Str, sponsor: Str) -> (Int, Int) {
  entry = entry_of(client, id, sponsor)
  (entry.aired, entry.owed)
}

test "an old screen can't pay off a mention again, even after a restart or a taking back"
    with scenarios {
  play(() => {
    (pat, _, id) = sold_series()
    ticket = entry_of(pat, id, "Acme").ticket
    old_screen = Server.airings.log(Seen.of(ticket), 1)
    pat.send(old_screen)
    kill()
    start([])
    expect pat.send(old_screen) fails e and e.message.contains("logged already")
    expect aired_and_owed(pat, id, "Acme") == (1, 3)

    for _ in 0..2 {
      pat.send(Server.airings.take_back(ticket.promise_id, ticket.number))
    }

    expect pat.send(old_screen) fails e and e.message.contains("logged already")
    expect aired_and_owed(pat, id, "Acme") == (0, 4) and book_of(pat, id).free[0] == 3
  })
}

test "when two producers log the same mention at once, it counts once" with scenarios {
  play(() => {
    (pat, _, id) = sold_series()
    logging = Server.airings.log(Seen.of(entry_of(pat, id, "Acme").ticket), 1)
    producers = [copy pat, staff("quinn", :producer)]
    replies = simulate(only: [], () => tasks.map_index(2, i => producers[i].post_call(logging)))
    expect replies.count(reply => reply.status() == 200) == 1
    expect aired_and_owed(pat, id, "Acme") == (1, 3)
  })
}

test "an airing is saved once and whole, even if the server crashes or its disk fails"
    with scenarios {
  play(() => {
    (pat, _, id) = sold_series()
    logging = Server.airings.log(Seen.of(entry_of(pat, id, "Acme").ticket), 1)
    same_call = pat.with_header("idempotency-key", "first-airing")
    _ = simulate(() => same_call.post_call(logging))
    same_call.send(logging)
    expect aired_and_owed(pat, id, "Acme") == (1, 3) and book_of(pat, id).free[0] == 2
  })
}

test "an airing needs a game that's been reached, a free slot and a mention that's owed"
    with scenarios {
  play(() => {
    (pat, _, id) = sold_series()
    expect air(pat, id, "Acme", 2) fails e and e.message == "The series hasn't reached Game 2."
    for _ in 0..3 { air(pat, id, "Acme", 1) }
    expect air(pat, id, "Acme", 1) fails e and e.message.starts_with("Game 1 is full.")
    log_results(pat, id, "1111")
    air(pat, id, "Acme", 2)
    expect air(pat, id, "Acme", 2) fails e and e.message == "Nothing more is owed on that promise."
    expect air(pat, id, "Bolt", 5) fails e and e.message == "The series hasn't reached Game 5."
  })
}

test "no correction takes away a game or a slot that a mention aired in" with scenarios {
  play(() => {
    (pat, _, id) = sold_series()
    log_results(pat, id, "1112")
    air(pat, id, "Acme", 5)
    seen = Seen.of(score_of(pat, id))
    refusal = "Game 5 has mentions logged. Take those back first."
    expect pat.send(Server.results.reopen(seen)) fails e and e.message == refusal
    expect pat.send(Server.results.swap_winner(seen, 4)) fails e and e.message == refusal
    expect set_slots(pat, id, 5, 0) fails e and e.message == "This game has already aired 1."
    set_slots(pat, id, 5, 1)
  })
}

test "nobody but a producer logs an airing or takes one back" with scenarios {
  play(() => {
    ((pat, _, id), other) = (sold_series(), staff("ann", each(:sales, :announcer)))
    air(pat, id, "Acme", 1)
    acme = entry_of(pat, id, "Acme")
    expect other.send(Server.airings.log(Seen.of(acme.ticket), 1)) fails e and e.kind is :forbidden
    expect other.send(Server.airings.take_back(acme.id, 1)) fails e and e.kind is :forbidden
  })
}

// ## Through the page

test "a producer ticks off tonight's list, and sales staff watch" with scenarios, test_tabs {
  play(() => {
    (pat, sam, id) = sold_series()
    (truck, office) = (pat.open_tab("/series/{id}"), sam.open_tab("/series/{id}"))
    expect office.is_visible("0 of 3 aired") and not office.is_visible("Mark aired: Acme")
    for _ in 0..2 { truck.click("Mark aired: Acme") }
    expect truck.is_visible("2 aired · 1 to go · 0 open")
    truck.click("Log the result")
    expect truck.has_text(css("dialog"), "The list still has 1 mention to go.")
    truck.click("Ridge won")

    truck.click("Mark aired: Bolt")
    expect becomes_true(15s, () => office.is_visible("23 promised = 3 aired + 20 owed"))
    expect office.texts(css(".rundown h3")) == ["Acme", "Bolt"]
    expect office.texts(css(".rundown small")) == ["0 of 2 aired", "1 of 1 aired"]
    expect office.count(css(".progress i")) == 3 and office.count(css(".progress .lit")) == 1
    expect not truck.is_visible("Mark aired: Bolt")

    truck.click("Undo")
    expect truck.is_visible("23 promised = 2 aired + 21 owed")
    expect truck.texts(css(".rundown small")) == ["0 of 2 aired", "0 of 1 aired"]
    expect aired_and_owed(pat, id, "Bolt") == (0, 5)
  })
}

test "of two producers who tick the same mention, the slower is told why it didn't count"
    with scenarios, test_tabs {
  play(() => {
    (pat, _, id) = sold_series()
    slow = staff("quinn", :producer).open_tab("/series/{id}")
    slow.set_network(:late_request(2s))
    slow.click("Mark aired: Acme")
    air(pat, id, "Acme", 1)
    refusal = "That mention has been logged already, so it wasn't counted again."
    expect becomes_true(5s, () => slow.is_visible(refusal))
    expect slow.is_visible("1 of 3 aired") and aired_and_owed(pat, id, "Acme") == (1, 3)
  })
}

test "a tick is stopped once if the screen has just caught up with someone else's"
    with scenarios, test_tabs {
  play(() => {
    (pat, _, id) = sold_series()
    tab = staff("quinn", :producer).open_tab("/series/{id}")
    air(pat, id, "Acme", 1)
    expect becomes_true(15s, () => tab.is_visible("1 of 3 aired"))
    tab.click("Mark aired: Acme")
    expect tab.has_text(css("body"), "has changed since") and tab.is_visible("1 of 3 aired")
    tab.click("Mark aired: Acme")
    expect tab.is_visible("2 of 3 aired")
  })
}

test "a screen that has missed a result can't log into the game that ended"
    with scenarios, test_tabs {
  play(() => {
    (pat, _, id) = sold_series()
    tab = staff("quinn", :producer).open_tab("/series/{id}")
    tab.set_network(:late_request(2s))
    tab.click("Mark aired: Acme")
    log_results(pat, id, "1")
    wait(5s)
    expect tab.has_text(css("body"), "Check which game this aired in.")
    expect tab.is_visible("Tonight: Game 2") and aired_and_owed(pat, id, "Acme") == (0, 4)
  })
}

test "a tick that's on its way when its producer is demoted doesn't count"
    with scenarios, test_tabs {
  play(() => {
    (pat, _, id) = sold_series()
    tab = staff("quinn", :producer).open_tab("/series/{id}")
    tab.set_network(:late_request(2s))
    tab.click("Mark aired: Acme")
    pat.send(Server.people.set_role(id_of("quinn"), :sales))
    wait(5s)
    expect tab.is_visible("Only a producer can do that.")
    expect aired_and_owed(pat, id, "Acme") == (0, 4)
  })
}

test "a tick counts once, whatever the network does" with scenarios, test_tabs {
  play(() => {
    (pat, _, id) = sold_series()
    tab = pat.open_tab("/series/{id}")
    tab.set_network(each(:lost_request(1), :lost_reply(1), :repeat(5s)))
    tab.double_click("Mark aired: Acme")
    wait(45s)
    expect tab.is_visible("1 of 3 aired") and aired_and_owed(pat, id, "Acme") == (1, 3)
  })
}

test "a full game is offered as full, and an airing in it is refused" with scenarios, test_tabs {
  play(() => {
    (pat, sam, id) = empty_series(slots: 4)
    acme = sell(sam, id, "Acme", 6)
    tab = pat.open_tab("/series/{id}")
    mark_the_rest(tab)
    tab.click("Log the result")
    tab.click("Ridge won")
    tab.click(css(".rundown a", text: "Acme"))
    expect tab.address() == "/series/{id}/promises/{acme.id}"

    tab.click("Log an airing")
    expect tab.texts(css("[role=menuitem]")) == ["In Game 1 (full)", "In Game 2"]
    tab.click("In Game 1 (full)")
    expect tab.is_visible("Game 1 is full. If more really aired, give it more room in Setup.")
    expect tab.is_visible("6 promised = 4 aired + 2 owed") and not tab.is_visible("Undo")
    expect aired_and_owed(pat, id, "Acme") == (4, 2)
  })
}

test "a game with no slots has an empty list, and promises go to the next"
    with scenarios, test_tabs {
  play(() => {
    (pat, sam, id) = empty_series(slots: 4)
    set_slots(pat, id, 1, 0)
    tab = pat.open_tab("/series/{id}")
    expect tab.texts(css(".empty"))
      == ["This list fills up as sales staff enter what each sponsor is owed."]

    _ = sell(sam, id, "Acme", 2)
    wait(5s)
    expect tab.texts(css(".empty")) == ["No mentions are planned for this game."]
    expect tab.is_visible("0 aired · 0 to go · 0 open")
      and not tab.is_visible("Mark the rest aired")
    expect plans(pat, id) == ["Acme 0-2 Safe"]
  })
}

test "a game whose date passes with no result keeps its list, and says so"
    with scenarios, test_tabs {
  play(() => {
    (pat, _, id) = sold_series()
    change_schedule(pat, id, it => { it.games[0].date = time.Date.parse("2027-03-02") })
    for heading in [
      "Up next: Game 1",
      "Tonight: Game 1",
      "Game 1 was set for Mar 2, 2027 and has no result yet, so its slots may already be gone.",
    ] {
      tab = pat.open_tab("/series/{id}")
      expect tab.is_visible(heading) and tab.is_visible("0 of 3 aired")
      tab.close()
      wait(24h)
    }
  })
}

test "the log keeps a mention that's taken back, on the screen and in its download"
    with scenarios, test_tabs {
  play(() => {
    (pat, sam, id) = sold_series()
    air(pat, id, "Bolt", 1)
    log_results(pat, id, "1")
    wait(1m)
    air(pat, id, "Acme", 2)
    truck = pat.open_tab("/series/{id}/log")
    truck.click("Take back airing 1 of Bolt")
    truck.click("Take it back")
    expect aired_and_owed(pat, id, "Bolt") == (0, 5)

    office = sam.open_tab("/series/{id}/log")
    expect column(office, 1) == ["Acme", "Bolt"] and column(office, 2) == ["Game 2", "Game 1"]
    expect column(office, 5) == ["Aired", "Taken back by Lead producer"]
    expect not office.is_visible("Take back airing 1 of Acme")

    office.type("Search", "bolt")
    wait(1s)
    office.click("Download")
    lines = office.downloads()[0].text().lines()
    expect lines.size == 2 and lines[1].contains("Bolt") and lines[1].contains("Taken back")
  })
}

test "a tick for one sponsor isn't logged for another who has just taken over the promise"
    with scenarios, test_tabs {
  play(() => {
    (pat, sam, id) = sold_series()
    tab = pat.open_tab("/series/{id}")
    tab.set_network(:late_request(2s))
    tab.click("Mark aired: Acme")
    change_wording(sam, id, "Acme", it => { it.sponsor = "Zest" })
    wait(5s)
    expect aired_and_owed(pat, id, "Zest") == (0, 4)
    expect tab.has_text(css("body"), "That promise is now to Zest. Check whose mention aired.")
  })
}
