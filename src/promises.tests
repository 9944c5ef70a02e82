import tasks
import test_tabs { css }
import server/scenarios { TestClient, anonymous }
import ./helpers {
  book_of, column, empty_series, filter_by, is_to_scale, log_results, new_promise_form, new_series,
  play_games, producer, sell, set_slots, sold_series, staff, standings,
}
import ./main { play }

test "the plan follows the slots and the results" with scenarios {
  play(() => {
    (pat, sam, id) = sold_series()
    expect standings(sam, id) == "safe safe at_risk at_risk no_room"
    set_slots(pat, id, 4, 5)
    expect standings(sam, id) == "safe safe safe at_risk at_risk"

    // Nothing aired in Game 1, so its slots are lost.
    log_results(pat, id, "1")
    expect standings(sam, id) == "safe safe at_risk at_risk no_room"
    log_results(pat, id, "111")
    expect standings(sam, id) == "short short short short short"
    expect sell(sam, id, "Fizz", 1) fails e and e.message.contains("This series is over")
  })
}

test "each series has its own promises, in the order that they were made" with scenarios {
  play(() => {
    (pat, sam, _) = sold_series()
    other = new_series(pat, slots: 3)
    for sponsor in ["Zed", "Acme"] { _ = sell(sam, other, sponsor, 6) }
    expect book_of(pat, other).entries.map(entry => entry.sponsor) == ["Zed", "Acme"]
    expect standings(pat, other) == "safe safe"
    expect sell(sam, "no-such-series", "Zed", 1) fails e and e.kind is :not_found
  })
}

test "a promise joins the back of the line even if the server's clock has gone back"
    with scenarios {
  play(() => {
    (_, sam, id) = sold_series()
    scenarios.move_clock(-48h)
    scenarios.kill()
    scenarios.start([])
    expect sell(sam, id, "Able", 1).place == 6
    expect standings(sam, id) == "safe safe at_risk at_risk no_room no_room"
  })
}

test "when two people sell the last certain slots at once, only one is told it's safe"
    with scenarios {
  play(() => {
    (id, sellers) = (new_series(producer(), slots: 3), [staff("sam", :sales), staff("sue", :sales)])
    made = tasks.map_index(2, i => sell(sellers[i], id, "Sponsor {i}", 12))
    expect made.map(entry => entry.placement.standing.name).sorted().join(" ") == "no_room safe"
  })
}

test "only sales staff make promises, and an announcer or a stranger can't read them"
    with scenarios {
  play(() => {
    ((pat, _, id), ava) = (sold_series(), staff("ava", :announcer))
    for other in [pat, copy ava] {
      expect sell(other, id, "Fizz", 1) fails e
        and e.message == "Only sales staff can enter or change a promise."
    }

    expect book_of(ava, id) fails e and e.kind is :forbidden
    expect book_of(anonymous(), id) fails e and e.kind is :signed_out
  })
}

// ## Through the page

test "the table and the totals say where each promise stands" with scenarios, test_tabs {
  play(() => {
    (pat, _, id) = sold_series()
    tab = pat.open_tab("/series/{id}/promises")
    expect column(tab, 1) == ["Acme", "Bolt", "Cola", "Dune", "Echo"]
    expect column(tab, 3) == ["Safe", "Safe", "At risk", "At risk", "No room"]
    expect column(tab, 4) == [
      "Done by Game 2",
      "Done by Game 3",
      "Needs Game 5, with 2 mentions uncertain",
      "Needs Game 6, with 4 mentions uncertain",
      "2 mentions won't fit, even in seven games",
    ]
    expect tab.is_visible("23 promised = 0 aired + 23 owed")
    expect tab.texts(css(".legend li"))
      == ["0 aired", "12 in certain games", "9 in games that may not happen", "2 with no room"]
    expect tab.attribute(css(".totals .meter .fill-uncertain"), "style") == "flex-grow: 9;"
    expect tab.is_visible("The certain games are full, so no new promise would be safe.")
    expect not tab.is_visible("New promise")
  })
}

test "a filter changes neither a promise's place in line nor the totals" with scenarios, test_tabs {
  play(() => {
    ((_, sam, id), sue) = (empty_series(slots: 4), staff("sue", :sales))
    _ = (sell(sam, id, "Acme", 2), sell(sue, id, "Bolt", 3))
    tab = sam.open_tab("/series/{id}/promises")
    filter_by(tab, "Sold by", "sue")
    expect column(tab, 1) == ["Bolt"] and column(tab, 2) == ["2"]
    expect tab.is_visible("5 promised = 0 aired + 5 owed")
  })
}

test "a promise isn't found under another series" with scenarios, test_tabs {
  play(() => {
    (pat, sam, id) = empty_series(slots: 4)
    (acme, other_id) = (sell(sam, id, "Acme", 2), new_series(pat, slots: 4))
    tab = sam.open_tab("/series/{other_id}/promises/{acme.id}")
    expect tab.texts(css("h1")) == ["There's no such promise."]
  })
}

test "a seller sees how safe a promise would be before making it" with scenarios, test_tabs {
  play(() => {
    tab = staff("sam", :sales).open_tab("/series/{new_series(producer(), slots: 3)}/promises")
    expect tab.is_visible("No sponsor has been promised anything yet.")
    tab.click("New promise")
    tab.type("Sponsor", "Acme")
    tab.type("Mentions promised", "0")
    tab.click("Make promise")
    expect tab.is_visible("Enter a number from 1 to 999.")
    tab.type("Mentions promised", "13")
    expect tab.is_visible("At risk. Needs Game 5, with 1 mention uncertain.")
    tab.type("Mentions promised", "7")
    expect tab.is_visible("Safe. Done by Game 3.")
    tab.click("Make promise")
    expect tab.is_visible("Acme: Safe. Done by Game 3.")
    expect tab.is_visible("The certain games still have room for 5 mentions.")
    expect column(tab, 8) == ["sam"]
  })
}

test "a promise is made once, whatever the network does" with scenarios, test_tabs {
  play(() => {
    (id, sam) = (new_series(producer(), slots: 3), staff("sam", :sales))
    tab = new_promise_form(sam, id)
    tab.type("Sponsor", "Acme")
    tab.type("Mentions promised", "7")
    tab.set_network(each(:lost_request(1), :lost_reply(1), :repeat(5s)))
    tab.click("Make promise")
    scenarios.wait(45s)
    expect book_of(sam, id).entries.size == 1 and column(tab, 1) == ["Acme"]
  })
}

test "the promises at risk are listed with their odds, and with what each result would do"
    with scenarios, test_tabs {
  play(() => {
    (pat, sam, id) = sold_series()
    play_games(pat, id, "111")
    tab = sam.open_tab("/series/{id}")
    expect tab.texts(css(".at-risk b")) == ["Cola", "Dune", "Echo"]
    widths = tab.bounding_boxes(css(".totals .meter span")).map(box => box.width)
    expect is_to_scale(widths, [9.0, 3.0, 9.0, 2.0], 1.0)
    expect tab.texts(css(".odds")) == ["50% chance of Game 5", "25% chance of Game 6"]
    expect tab.texts(css(".outcome > *")) == [
      "A win for Ridge",
      "The series ends.",
      "Left short: Cola, Dune, and Echo",
      "A win for Harbor",
      "Game 5 becomes certain.",
      "Made safe: Cola",
    ]

    play_games(pat, id, "21")
    tab.reload()
    expect tab.is_visible("Promises that fell short") and not tab.is_visible("New promise")
    expect tab.texts(css(".at-risk b")) == ["Dune", "Echo"]
    expect tab.texts(css(".at-risk small")) == ["3 mentions never aired", "5 mentions never aired"]
    expect tab.texts(css(".legend li")) == ["15 aired", "8 never aired"]
  })
}

test "the odds beside a promise at risk name the game that it needs" with scenarios, test_tabs {
  play(() => {
    (_, sam, id) = empty_series(slots: 2)
    _ = sell(sam, id, "Acme", 9)
    expect sam.open_tab("/series/{id}").texts(css(".at-risk small"))
      == ["Needs Game 5, with 1 mention uncertain", "88% chance of Game 5"]
  })
}

test "a series with no promises has an empty list and nothing at risk" with scenarios, test_tabs {
  play(() => {
    tab = producer().open_tab("/series/{new_series(producer(), slots: 3)}")
    expect tab.is_visible("0 aired · 0 to go · 3 open")
    expect tab.is_visible("None. All that's owed fits into certain games.")
    expect tab.count(css(".outcome p", text: "No more games become certain.")) == 2
  })
}

test "a promise that's safe already isn't said to be riding on tonight" with scenarios, test_tabs {
  play(() => {
    (pat, sam, id) = sold_series()
    play_games(pat, id, "1")
    expect sam.open_tab("/series/{id}").texts(css(".outcome p"))
      == ["No more games become certain.", "Game 5 becomes certain.", "Made safe: Cola"]
  })
}

test "a seller who is beaten to the certain slots is told that their promise is at risk"
    with scenarios, test_tabs {
  play(() => {
    (id, sue) = (new_series(producer(), slots: 3), staff("sue", :sales))
    tab = staff("sam", :sales).open_tab("/series/{id}")
    tab.click("New promise")
    tab.type("Sponsor", "Acme")
    tab.type("Mentions promised", "7")
    tab.set_network(:late_request(2s))
    tab.click("Make promise")
    _ = sell(sue, id, "Bolt", 8)
    scenarios.wait(5s)
    expect tab.is_visible("Acme: At risk. Needs Game 5, with 3 mentions uncertain.")
  })
}

test "a seller whose promise arrives just after a result is told its true uncertain mentions"
    with scenarios, test_tabs {
  play(() => {
    pat = producer()
    id = new_series(pat, slots: 3)
    log_results(pat, id, "1")
    tab = staff("sam", :sales).open_tab("/series/{id}")
    tab.click("New promise")
    tab.type("Sponsor", "Acme")
    tab.type("Mentions promised", "10")
    tab.set_network(:late_request(2s))
    tab.click("Make promise")

    // At 1-1, Games 3 to 5 are certain, and hold nine.
    log_results(pat, id, "2")
    scenarios.wait(5s)
    expect tab.is_visible("Acme: At risk. Needs Game 6, with 1 mention uncertain.")
  })
}

test "a click beside a form's dialog doesn't lose what was typed, and Escape still cancels"
    with scenarios, test_tabs {
  set_time_limit(2m)
  play(() => {
    (pat, sam, id) = sold_series()
    acme = "/series/{id}/promises/{book_of(sam, id).entries[0].id}"
    (person, address, button, field): (TestClient, Text, Text, Text) = each(
      (sam, "/series/{id}", "New promise", "Script"),
      (sam, acme, "Edit wording", "Script"),
      (sam, acme, "Change limit", "Most per game"),
      (sam, acme, "Cut or withdraw", "New total"),
      (pat, "/", "New series", "First team"),
      (pat, "/people", "Invite someone", "Their name"),
    )
    tab = person.open_tab(address)
    tab.click(button)
    tab.type(field, "2")
    scenarios.wait(1s)
    tab.point_at(css("dialog"), -40.0, 5.0)
    tab.pointer_down()
    tab.pointer_up()
    expect tab.count(css("dialog")) == 1 and tab.value(field) == "2"
    tab.press("escape")
    expect tab.count(css("dialog")) == 0
  })
}
