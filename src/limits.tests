// A game's most per sponsor, and a promise's most per game.
import calls { Edit, Seen }
import tasks
import test_tabs { BrowserTab, css }
import server/scenarios { wait }
import ./airings
import ./amendments
import ./helpers {
  air, book_of, change_wording, column, cut_to, empty_series, entry_of, limit_form, limit_to,
  log_results, new_promise_form, plans, preview, previewed, producer, sell, set_game_limit,
  set_slots, staff,
}
import ./main { play }
import ./schedule

const out_of_range = "Enter a whole number from 1 to 60, or leave it blank."

const bad_limits: List<(Text, Text)> = [
  ("0", out_of_range),
  ("61", out_of_range),
  ("1.5", "Enter a whole number."),
  ("1-2", "Enter a whole number."),
]

// ## A game's limit

test "a game's limit spreads each sponsor out, until it's cleared" with scenarios, test_tabs {
  play(() => {
    (pat, sam, id) = empty_series(slots: 4, most_per_sponsor: 2)
    for (sponsor, mentions) in [("Acme", 9), ("Zest", 3), ("Bolt", 2)] {
      _ = sell(sam, id, sponsor, mentions)
    }

    expect plans(sam, id)
      == ["Acme 2-2-2-2-1 At risk, held back", "Zest 2-1 Safe", "Bolt 0-1-1 Safe"]
    expect sam.open_tab("/series/{id}/booth").texts(css(".times, .reads h2"))
      == ["2 to go", "Acme", "2 to go", "Zest"]
    expect sam.open_tab("/series/{id}").texts(css(".at-risk small"))
      == ["Needs Game 5, with 1 mention uncertain. Held back by a limit", "88% chance of Game 5"]

    tab = sam.open_tab("/series/{id}/promises")
    expect tab.is_visible("The certain games still have room for 3 mentions.")
    tab.click("New promise")
    expect preview(tab, "Dune", "4", "") == "At risk. Needs Game 5, with 1 mention uncertain."

    setup = pat.open_tab("/series/{id}/setup")
    for game in 1..=7 { setup.type("Most per sponsor in Game {game}", "") }
    setup.click("Save games")
    expect plans(sam, id) == ["Acme 4-4-1 Safe", "Zest 0-0-3 Safe", "Bolt 0-0-0-2 Safe"]
  })
}

test "a sponsor's promises share a game's limit, and the preview follows what's typed"
    with scenarios, test_tabs {
  play(() => {
    (_, sam, id) = empty_series(slots: 4, most_per_sponsor: 3)
    for (sponsor, mentions) in [("Cola", 4), ("Acme", 1), ("COLA", 5)] {
      _ = sell(sam, id, sponsor, mentions)
    }

    expect plans(sam, id) == ["Cola (no. 1) 3-1 Safe", "Acme 1 Safe", "COLA (no. 3) 0-2-3 Safe"]
    tab = sam.open_tab("/series/{id}/promises")
    expect column(tab, 1) == ["Cola (no. 1)", "Acme", "COLA (no. 3)"]
    expect tab.is_visible(
      "The certain games still have room for 6 mentions, or 5 for any one new sponsor."
    )

    tab.click("New promise")
    held_back = "At risk. Needs Game 5, with 1 mention uncertain. Held back by a limit."
    for sponsor in ["Zest", "", " "] {
      expect preview(tab, sponsor, "4", "") == "Safe. Done by Game 4."
    }

    expect preview(tab, "Zest", "4", "1") == held_back
    for sponsor in ["cola", " Cola "] { expect preview(tab, sponsor, "4", "") == held_back }
    for (wrong, _) in bad_limits {
      expect preview(tab, "Zest", "4", wrong) == "It will be number 4 in line."
    }
  })
}

test "a new series takes one limit for all seven games, and Plan shows each game's"
    with scenarios, test_tabs {
  play(() => {
    tab = producer().open_tab("/")
    tab.click("New series")
    tab.type("Name of the series", "Finals")
    tab.type("First team", "Ridge")
    tab.type("Second team", "Harbor")
    for (wrong, reason) in bad_limits {
      tab.type(css("[name=most_per_sponsor]"), wrong)
      tab.click("Create series")
      expect tab.texts(css(".field-error")) == [reason]
    }

    tab.type(css("[name=most_per_sponsor]"), "60")
    tab.click("Create series")
    tab.click("Setup")
    for (wrong, reason) in bad_limits {
      tab.type("Most per sponsor in Game 2", wrong)
      tab.click("Save games")
      expect tab.texts(css(".field-error")) == [reason]
    }

    tab.type("Most per sponsor in Game 2", "1")
    tab.type("Most per sponsor in Game 3", "")
    tab.click("Save games")
    tab.click("Plan")
    expect tab.texts(css("#game-1 .limit, #game-2 .limit, #game-3 .limit"))
      == ["At most 60 per sponsor", "At most 1 per sponsor"]
    expect tab.count(css(".limit")) == 6
  })
}

test "sales staff can't change a game's limit" with scenarios {
  play(() => {
    (pat, sam, id) = empty_series(slots: 4, most_per_sponsor: 2)
    was = pat.send(Server.schedule.of(id))
    var now = copy was
    now.games[0].most_per_sponsor = none
    expect sam.send(Server.schedule.save(id, Edit.of(was, now))) fails e and e.kind is :forbidden
    expect pat.send(Server.schedule.of(id)) == was
  })
}

test "a producer logs mentions beyond a limit, and they count until they're taken back"
    with scenarios, test_tabs {
  play(() => {
    (pat, sam, id) = empty_series(slots: 4, most_per_sponsor: 2)
    (acme, _) = (sell(sam, id, "Acme", 8), sell(sam, id, "Zest", 2))
    expect plans(sam, id) == ["Acme 2-2-2-2 Safe", "Zest 2 Safe"]
    (page, tonight) = (pat.open_tab("/series/{id}"), sam.open_tab("/series/{id}"))
    page.click("Mark aired: Acme")
    expect plans(sam, id) == ["Acme 1-2-2-2 Safe", "Zest 2 Safe"]

    page.visit("/series/{id}/promises/{acme.id}")
    for _ in 0..2 {
      page.click("Log an airing")
      page.click("In Game 1")
      wait(5s)
    }

    expect entry_of(sam, id, "Acme").aired == 3
    expect plans(sam, id) == ["Acme 0-2-2-1 Safe", "Zest 1-1 Safe"]
    expect tonight.texts(css(".rundown small")) == ["3 of 3 aired", "0 of 1 aired"]

    for number in [2, 3] { pat.send(Server.airings.take_back(acme.id, number)) }
    for _ in 0..2 { air(pat, id, "Zest", 1) }
    log_results(pat, id, "1")
    wait(5s)
    expect plans(sam, id)[0] == "Acme 0-2-2-2-1 At risk, held back"
    expect tonight.texts(css(".outcome > *")) == [
      "A win for Ridge",
      "No more games become certain.",
      "A win for Harbor",
      "Game 5 becomes certain.",
      "Made safe: Acme",
    ]
  })
}

test "a game's limit can go below what has aired, whichever of the sponsor's promises aired it"
    with scenarios {
  play(() => {
    (pat, sam, id) = empty_series(slots: 4)
    for sponsor in ["Cola", "COLA "] { _ = sell(sam, id, sponsor, 2) }
    for _ in 0..2 { air(pat, id, "COLA ", 1) }
    set_game_limit(pat, id, 1, 1)
    expect plans(sam, id)[0] == "Cola (no. 1) 0-2 Safe"
  })
}

// ## A promise's limit

test "a seller enters a promise's limit, and is told that it's held back"
    with scenarios, test_tabs {
  play(() => {
    (_, sam, id) = empty_series(slots: 4)
    tab = new_promise_form(sam, id)
    tab.type("Sponsor", "Acme")
    tab.type("Mentions promised", "8")
    for (wrong, reason) in bad_limits {
      tab.type("Most per game", wrong)
      tab.click("Make promise")
      expect tab.texts(css(".field-error")) == [reason]
    }

    tab.type("Most per game", "1")
    tab.click("Make promise")
    outlook = "1 mention won't fit, even in seven games. Held back by a limit"
    expect tab.is_visible("Acme: No room. {outlook}.")

    _ = sell(sam, id, "Zest", 5)
    wait(5s)
    expect plans(sam, id) == ["Acme 1-1-1-1-1-1-1 No room, held back", "Zest 3-2 Safe"]
    expect tab.texts(css("tbody .sponsor, .most-per-game")) == ["Acme", "At most 1 a game", "Zest"]
    expect column(tab, 4) == [outlook, "Done by Game 2"]
    tab.click("Acme")
    expect tab.texts(css("hgroup p")) == ["At most 1 a game", "No room {outlook}"]
  })
}

test "a producer logs mentions beyond a promise's own limit" with scenarios {
  play(() => {
    (pat, sam, id) = empty_series(slots: 4)
    _ = sell(sam, id, "Acme", 4, most_per_game: 1)
    for _ in 0..2 { air(pat, id, "Acme", 1) }
    expect plans(sam, id) == ["Acme 0-1-1 Safe"]
  })
}

fn save_limit(tab: BrowserTab, typed: Str) {
  tab.type("Most per game", typed)
  tab.click("Save")
}

test "a limit is changed in place, but not from a form that shows an older one"
    with scenarios, test_tabs {
  play(() => {
    ((pat, sam, id), lee) = (empty_series(slots: 4), staff("lee", :sales))
    _ = (sell(sam, id, "Acme", 8, most_per_game: 1), sell(sam, id, "Zest", 5))
    (sams, lees) = (limit_form(sam, id, "Acme"), limit_form(lee, id, "Acme"))
    expect lees.value("Most per game") == "1"
    expect previewed(lees)
      == "No room. 1 mention won't fit, even in seven games. Held back by a limit."
    sams.type("Most per game", "3")
    lees.type("Most per game", "2")
    expect previewed(lees) == "Safe. Done by Game 4."

    // Sam's change is either on its way already, or is sent once the page has heard of Lee's.
    is_on_its_way = each(true, false)
    if is_on_its_way {
      sams.set_network(:late_request(2s))
      sams.click("Save")
    }

    lees.click("Save")
    wait(5s)
    if not is_on_its_way { sams.click("Save") }
    expect sams.has_text(css("dialog"), "changed since") and sams.value("Most per game") == "3"
    expect plans(sam, id) == ["Acme 2-2-2-2 Safe", "Zest 2-2-1 Safe"]

    set_game_limit(pat, id, 1, 1)
    before = book_of(sam, id)
    expect plans(sam, id) == ["Acme 1-2-2-2-1 At risk, held back", "Zest 1-2-2 Safe"]
    scenarios.kill()
    scenarios.start([])
    lees.reload()
    expect book_of(sam, id) == before and lees.is_visible("At most 2 a game")
    expect lees.texts(css(".history p"))
      == ["sam promised 8 mentions", "lee changed the most per game from 1 to 2"]
  })
}

test "a limit is set and cleared, and a figure that doesn't fit is refused"
    with scenarios, test_tabs {
  play(() => {
    (_, sam, id) = empty_series(slots: 4)
    _ = sell(sam, id, "Acme", 8)
    tab = limit_form(sam, id, "Acme")
    expect tab.value("Most per game") == "" and previewed(tab) == "Safe. Done by Game 2."
    for (wrong, reason) in bad_limits {
      save_limit(tab, wrong)
      expect tab.texts(css(".field-error")) == [reason] and previewed(tab) == ""
    }

    save_limit(tab, "3")
    expect plans(sam, id) == ["Acme 3-3-2 Safe"] and tab.is_visible("At most 3 a game")
    tab.click("Change limit")
    save_limit(tab, "")
    expect plans(sam, id) == ["Acme 4-4 Safe"] and tab.count(css(".most-per-game")) == 0
  })
}

test "a limit can't change once the series is over, and no longer holds anything back"
    with scenarios, test_tabs {
  play(() => {
    (pat, sam, id) = empty_series(slots: 4)
    _ = sell(sam, id, "Acme", 3, most_per_game: 1)
    tab = limit_form(sam, id, "Acme")
    expect not pat.open_tab(tab.address()).is_visible("Change limit")
    log_results(pat, id, "1111")
    wait(5s)
    save_limit(tab, "2")
    expect tab.is_visible("This series is over, so the limit can't change.")
    tab.click("Cancel")
    expect tab.texts(css("hgroup p")) == ["At most 1 a game", "Short 3 mentions never aired"]
    expect not tab.is_visible("Change limit")
  })
}

test "the history has each change of limit in order, even when the server's clock goes back"
    with scenarios, test_tabs {
  play(() => {
    ((_, sam, id), lee) = (empty_series(slots: 4), staff("lee", :sales))
    acme = sell(sam, id, "Acme", 3)
    wait(1h)
    limit_to(lee, id, "Acme", 2)
    scenarios.move_clock(-2h)
    change_wording(sam, id, "Acme", it => { it.sponsor = "Zest" })
    for _ in 0..2 { limit_to(sam, id, "Zest", 60) }
    cut_to(sam, id, "Zest", 2)
    limit_to(lee, id, "Zest", none)
    tab = sam.open_tab("/series/{id}/promises/{acme.id}")
    expect tab.texts(css(".history p")) == [
      "sam promised 3 mentions",
      "lee changed the most per game from no limit to 2",
      "sam changed the sponsor from Acme to Zest",
      "sam changed the most per game from 2 to 60",
      "sam cut it from 3 to 2",
      "lee changed the most per game from 60 to no limit",
    ]
    expect tab.texts(css(".history time"))[1] == "Mar 1, 2027, 10:00 AM"
  })
}

const limit_has_changed = "This promise's limit has changed since you saw it. Check it again."

test "a change from an old screen is refused, even if the limit has been changed back"
    with scenarios {
  play(() => {
    (_, sam, id) = empty_series(slots: 4)
    acme = sell(sam, id, "Acme", 3, most_per_game: 1)
    from_old_screen = Server.amendments.set_limit(id, acme.id, Seen.of(acme.shown_limit()), 3)
    for most in [2, 1] {
      limit_to(sam, id, "Acme", most)
      expect sam.send(from_old_screen) fails e and e.message == limit_has_changed
    }
  })
}

// ## Someone else's sale

fn undoing(names: Str) -> Text { "That would take {names} out of Safe, so nothing was saved." }

test "a change of limit can cost a promise its own standing, but not another's"
    with scenarios, test_tabs {
  play(() => {
    (_, sam, id) = empty_series(slots: 4)
    for sponsor in ["Acme", "Zest"] { _ = sell(sam, id, sponsor, 8, most_per_game: 2) }
    before = book_of(sam, id)
    expect plans(sam, id) == ["Acme 2-2-2-2 Safe", "Zest 2-2-2-2 Safe"]
    tab = limit_form(sam, id, "Acme")
    for typed in ["3", ""] {
      save_limit(tab, typed)
      expect tab.texts(css(".field-error")) == [undoing("Zest")] and book_of(sam, id) == before
    }

    tab.type("Most per game", "1")
    expect previewed(tab).starts_with("No room.")
    tab.click("Save")
    expect plans(sam, id) == ["Acme 1-1-1-1-1-1-1 No room, held back", "Zest 2-2-2-2 Safe"]
  })
}

test "lowering a limit is refused too, if it would take the later slots that another needs"
    with scenarios {
  play(() => {
    (pat, sam, id) = empty_series(slots: 4)
    set_slots(pat, id, 4, 1)
    _ = (sell(sam, id, "Acme", 4, most_per_game: 2), sell(sam, id, "Zest", 4, most_per_game: 1))
    expect limit_to(sam, id, "Acme", 1) fails e and e.message == undoing("Zest")
  })
}

test "a change of sponsor is refused while it would take another promise out of Safe"
    with scenarios, test_tabs {
  play(() => {
    ((_, sam, id), lee) = (empty_series(slots: 4, most_per_sponsor: 2), staff("lee", :sales))
    (acme, _) = (sell(sam, id, "Acme", 2), sell(sam, id, "Cola", 7))
    before = book_of(sam, id)
    expect plans(sam, id) == ["Acme 2 Safe", "Cola 2-2-2-1 Safe"]
    tab = lee.open_tab("/series/{id}/promises/{acme.id}")
    tab.click("Edit wording")
    tab.type("Sponsor's name", "Cola")
    tab.type("Script", "Cola!")
    tab.click("Save")
    expect tab.texts(css(".field-error")) == [undoing("Cola")] and book_of(sam, id) == before

    cut_to(sam, id, "Cola", 6)
    tab.click("Save")
    expect plans(sam, id) == ["Cola (no. 1) 2 Safe", "Cola (no. 2) 0-2-2-2 Safe"]
  })
}

test "a refusal names each promise that would lose out, and one may lose its own standing"
    with scenarios {
  play(() => {
    (_, sam, id) = empty_series(slots: 4, most_per_sponsor: 2)
    for (sponsor, mentions) in [("Acme", 3), ("Cola", 5), ("COLA", 1), ("cola", 2), ("Zest", 1)] {
      _ = sell(sam, id, sponsor, mentions)
    }

    expect change_wording(sam, id, "Acme", it => { it.sponsor = "Cola" }) fails e
      and e.message == undoing("COLA (no. 3), cola (no. 4)")
    change_wording(sam, id, "Zest", it => { it.sponsor = "Cola" })
    expect plans(sam, id)[4] == "Cola (no. 5) 0-0-0-0-1 At risk, held back"
  })
}

test "when a change of limit races a sale, whoever was told Safe stays so" with scenarios {
  play(() => {
    ((_, sam, id), lee) = (empty_series(slots: 4), staff("lee", :sales))
    acme = sell(sam, id, "Acme", 8, most_per_game: 2)
    raising = Server.amendments.set_limit(id, acme.id, Seen.of(acme.shown_limit()), 3)
    accepted = simulate(only: [], () => tasks.map_index(2, i => {
      if i == 0 {
        lee.post_call(raising).status() == 200
      } else {
        sell(sam, id, "Zest", 8, most_per_game: 2).placement.standing is :safe
      }
    }))

    (is_raised, was_told_safe) = (accepted[0], accepted[1])
    expect is_raised != was_told_safe
    expect plans(sam, id)
      == if is_raised {
        ["Acme 3-3-2 Safe", "Zest 1-1-2-2-2 At risk, held back"]
      } else {
        ["Acme 2-2-2-2 Safe", "Zest 2-2-2-2 Safe"]
      }
  })
}
