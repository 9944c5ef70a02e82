import calls { Seen }
import tasks
import test_tabs { BrowserTab, css }
import server/scenarios { TestClient, wait }
import ./airings
import ./helpers {
  air, book_of, change_wording, column, cut_to, empty_series, entry_of, filter_by, limit_to,
  log_results, score_of, sell, sold_series, staff, standings,
}
import ./main { play }
import ./results

const acme_wording = Wording { sponsor: "Acme", script: "Brought to you by Acme." }
const too_late_to_cut = "This series is over, so its promises can't be cut."

test "a cut makes room for newer promises, but can't add mentions or remove aired ones"
    with scenarios {
  play(() => {
    (pat, sam, id) = sold_series()
    air(pat, id, "Acme", 1)
    expect cut_to(sam, id, "Acme", each(4, 5)) fails e and e.message.contains("make a new promise")
    expect cut_to(sam, id, "Acme", 0) fails e
      and e.message == "It can't go below what has aired, which is 1."
    cut_to(staff("sue", :sales), id, "Acme", 1)
    expect standings(sam, id) == "settled safe safe at_risk at_risk"
  })
}

test "when a withdrawal races an airing, just one of them happens" with scenarios {
  play(() => {
    (pat, sam, id) = sold_series()
    acme = entry_of(sam, id, "Acme")
    _ = simulate(only: [], () => tasks.map_index(2, i => {
      if i == 0 {
        pat.post_call(Server.airings.log(Seen.of(acme.ticket), 1))
      } else {
        sam.post_call(Server.amendments.cut(id, acme.id, Seen.of(acme.balance()), 0))
      }
    }))

    now = entry_of(sam, id, "Acme")
    expect (now.promised, now.aired, now.owed) is (4, 1, 3) | (0, 0, 0)
  })
}

test "a withdrawal that has missed a taking back doesn't leave a mention owed" with scenarios {
  play(() => {
    (pat, sam, id) = sold_series()
    air(pat, id, "Acme", 1)
    acme = entry_of(sam, id, "Acme")
    pat.send(Server.airings.take_back(acme.id, 1))
    expect sam.send(Server.amendments.cut(id, acme.id, Seen.of(acme.balance()), 1)) fails e
      and e.message == "This promise has changed since you saw it. Check it again."
  })
}

test "once a mention is logged, the script can change but the sponsor can't" with scenarios {
  play(() => {
    (pat, sam, id) = sold_series()
    air(pat, id, "Acme", 1)
    acme = entry_of(sam, id, "Acme").id
    renaming = Edit.of(acme_wording, Wording { ..acme_wording, sponsor: "Apex" })
    expect sam.send(Server.amendments.reword(id, acme, renaming)) fails e
      and e.message.contains("sponsor can't change")

    rewriting = Edit.of(acme_wording, Wording { ..acme_wording, script: "Acme!" })
    _ = sam.send(Server.amendments.reword(id, acme, rewriting))
    from_old_screen = Edit.of(acme_wording, Wording { ..acme_wording, script: "Stale" })
    expect sam.send(Server.amendments.reword(id, acme, from_old_screen)) fails _
    expect entry_of(sam, id, "Acme").script == "Acme!"
  })
}

test "when amendments race the last result, each is saved or refused whole, and then none is"
    with scenarios {
  play(() => {
    ((pat, sam, id), lee) = (empty_series(slots: 2), staff("lee", :sales))
    (acme, bolt) = (sell(sam, id, "Acme", 5), sell(sam, id, "Bolt", 5))
    was = Wording { sponsor: bolt.sponsor, script: bolt.script }
    renaming = Edit.of(was, Wording { sponsor: "Zest", script: "Zest!" })
    log_results(pat, id, "111")
    score = Seen.of(score_of(pat, id))
    replies = simulate(only: [], () => tasks.map_index(3, i => match i {
      0 => sam.post_call(Server.amendments.cut(id, acme.id, Seen.of(acme.balance()), 2))
      1 => lee.post_call(Server.amendments.reword(id, bolt.id, renaming))
      else => pat.post_call(Server.results.log(score, :first))
    }))

    now = book_of(sam, id).entries.map(it => "{it.script} {it.owed} {it.amendments.size}")
    expect now[0] == "{acme.script} {if replies[0].status() == 200 { "2 1" } else { "5 0" }}"
    expect now[1] == if replies[1].status() == 200 { "Zest! 5 1" } else { "{bolt.script} 5 0" }
    expect cut_to(sam, id, "Acme", 0) fails e and e.message == too_late_to_cut
  })
}

test "a producer can't change a promise" with scenarios {
  play(() => {
    (pat, _, id) = sold_series()
    acme = entry_of(pat, id, "Acme").id
    expect cut_to(pat, id, "Acme", 0) fails e and e.kind is :forbidden
    expect limit_to(pat, id, "Acme", 1) fails e and e.kind is :forbidden
    expect pat.send(Server.amendments.reword(id, acme, Edit.of(acme_wording, acme_wording))) fails e
      and e.kind is :forbidden
  })
}

// ## Through the page

test "a seller rewords and cuts a promise, and its page keeps the history"
    with scenarios, test_tabs {
  play(() => {
    (_, sam, id) = sold_series()
    tab = sam.open_tab("/series/{id}/promises")
    tab.click("Cola")
    expect tab.texts(css(".by-game li")) == ["Game 4 3 to come", "Game 5 2 if necessary"]
    expect not tab.is_visible("Log an airing")

    tab.click("Edit wording")
    tab.type("Sponsor's name", "Kola")
    tab.click("Save")
    for total in ["3", "0"] {
      tab.click("Cut or withdraw")
      tab.type("New total", total)
      tab.click("Cut promise")
      expect tab.is_visible("{total} promised = 0 aired + {total} owed")
    }

    expect tab.texts(css("h1")) == ["Kola"] and tab.is_visible("Withdrawn")
    expect history(tab) == [
      "sam promised 5 mentions",
      "sam changed the sponsor from Cola to Kola",
      "sam cut it from 5 to 3",
      "sam cut it from 3 to 0",
    ]
  })
}

fn history(tab: BrowserTab) -> List<Text> { tab.texts(css(".history p")) }

test "a change of sponsor keeps its place and stays in the history, and a new script leaves none"
    with scenarios, test_tabs {
  play(() => {
    ((_, sam, id), lee) = (empty_series(slots: 2), staff("lee", :sales))
    address = "/series/{id}/promises/{sell(sam, id, "Acme", 3).id}"
    _ = sell(sam, id, "Bolt", 1)
    wait(1h)
    change_wording(lee, id, "Acme", it => { it.sponsor = "Zest" })
    wait(1h)
    cut_to(sam, id, "Zest", 2)
    change_wording(lee, id, "Zest", it => { it.script = "Zest!" })

    tab = sam.open_tab("/series/{id}/promises")
    tab.type("Search", "acme")
    wait(1s)
    expect tab.texts(css("tbody .sponsor, .first-sponsor")) == ["Zest", "first entered as Acme"]
    expect column(tab, 2) == ["1"] and column(tab, 3) == ["Safe"]

    tab.visit(address)
    three: List<Text> = [
      "sam promised 3 mentions",
      "lee changed the sponsor from Acme to Zest",
      "sam cut it from 3 to 2",
    ]
    expect tab.texts(css("h1, .first-sponsor")) == ["Zest", "first entered as Acme"]
    expect history(tab) == three
    expect tab.texts(css(".history time"))
      == ["Mar 1, 2027, 9:00 AM", "Mar 1, 2027, 10:00 AM", "Mar 1, 2027, 11:00 AM"]

    change_wording(sam, id, "Zest", it => { it.sponsor = "Acme" })
    scenarios.kill()
    scenarios.start([])
    tab.reload()
    expect history(tab) == three + ["sam changed the sponsor from Zest to Acme"]
    expect not tab.screen().contains("first entered as")
    tab.visit("/series/{id}/promises")
    expect column(tab, 1) == ["Acme", "Bolt"]
  })
}

test "the history stays in order when the server's clock goes back" with scenarios, test_tabs {
  play(() => {
    (_, sam, id) = empty_series(slots: 2)
    made = sell(sam, id, "Acme", 3)
    cut_to(sam, id, "Acme", 2)
    scenarios.move_clock(-2h)
    change_wording(sam, id, "Acme", it => { it.sponsor = "ACME" })
    scenarios.move_clock(-2h)
    cut_to(sam, id, "ACME", 1)
    expect history(sam.open_tab("/series/{id}/promises/{made.id}"))[1..] == [
      "sam cut it from 3 to 2",
      "sam changed the sponsor from Acme to ACME",
      "sam cut it from 2 to 1",
    ]
  })
}

test "a producer logs a mention that was missed in an earlier game" with scenarios, test_tabs {
  play(() => {
    (pat, _, id) = sold_series()
    air(pat, id, "Acme", 1)
    log_results(pat, id, "1")
    tab = pat.open_tab("/series/{id}/promises/{entry_of(pat, id, "Echo").id}")
    expect not tab.is_visible("Edit wording") and not tab.is_visible("Cut or withdraw")
    tab.click("Log an airing")
    expect not tab.is_visible("In Game 3")
    tab.click("In Game 1")
    expect column(tab, 1) == ["Echo"] and column(tab, 2) == ["Game 1"]
    expect tab.texts(css(".by-game li")) == ["Game 1 1 aired", "Game 7 1 if necessary"]

    tab.visit("/series/{id}/promises")
    expect column(tab, 5) == ["4", "5", "5", "4", "5"]
    expect column(tab, 6) == ["1", "0", "0", "0", "1"]
    expect column(tab, 7) == ["3", "5", "5", "4", "4"]
  })
}

test "withdrawing one sponsor's promise doesn't withdraw it from another who has taken it over"
    with scenarios, test_tabs {
  play(() => {
    ((_, sam, id), sue) = (sold_series(), staff("sue", :sales))
    tab = sam.open_tab("/series/{id}/promises/{entry_of(sam, id, "Acme").id}")
    tab.click("Cut or withdraw")
    tab.type("New total", "0")
    change_wording(sue, id, "Acme", it => { it.sponsor = "Zest" })
    wait(5s)
    tab.click("Cut promise")
    expect entry_of(sam, id, "Zest").promised == 4
      and tab.has_text(css("body"), "has changed since")

    // Sam has now been told, and may still go ahead.
    tab.click("Cut promise")
    expect entry_of(sam, id, "Zest").promised == 0
  })
}

fn shortfalls(client: TestClient, id: Str) -> List<Text> {
  client.open_tab("/series/{id}").texts(css(".at-risk b, .at-risk small"))
}

test "terms close with the series, even for forms that are open, until it's reopened"
    with scenarios, test_tabs {
  set_time_limit(2m)
  play(() => {
    ((pat, sam, id), lee) = (empty_series(slots: 2), staff("lee", :sales))
    (acme, zest) = (sell(sam, id, "Acme", 5), sell(sam, id, "Zest", 3))
    for _ in 0..2 { air(pat, id, "Acme", 1) }
    log_results(pat, id, "111")
    sams = sam.open_tab("/series/{id}/promises/{acme.id}")
    lees = lee.open_tab("/series/{id}/promises/{zest.id}")
    sams.click("Cut or withdraw")
    lees.click("Edit wording")
    log_results(pat, id, "1")
    wait(5s)

    sams.type("New total", "2")
    sams.click("Cut promise")
    lees.type("Sponsor's name", "Bolt")
    lees.click("Save")
    expect sams.is_visible(too_late_to_cut)
    expect lees.is_visible("This series is over, so the sponsor can't change.")
    expect shortfalls(pat, id)
      == ["Acme", "3 mentions never aired", "Zest", "3 mentions never aired"]

    // The page now offers neither, and the name that was refused doesn't hold up a new script.
    sams.click("Cancel")
    expect not sams.is_visible("Cut or withdraw")
    if each(false, true) { lees.reload() } else { lees.click("Cancel") }
    lees.click("Edit wording")
    expect not lees.is_visible("Sponsor's name")
    lees.type("Script", "Zest!")
    lees.click("Save")
    expect entry_of(sam, id, "Zest").script == "Zest!"

    air(pat, id, "Acme", 2)
    expect shortfalls(pat, id)
      == ["Acme", "2 mentions never aired", "Zest", "3 mentions never aired"]

    lees.click("Edit wording")
    pat.send(Server.results.reopen(Seen.of(score_of(pat, id))))
    wait(5s)
    lees.type("Sponsor's name", "Bolt")
    lees.click("Save")
    expect lees.texts(css("h1")) == ["Bolt"] and sams.is_visible("Cut or withdraw")
  })
}

test "a promise that's cut to what has aired is delivered as cut, until one is taken back"
    with scenarios, test_tabs {
  play(() => {
    (pat, sam, id) = empty_series(slots: 2)
    acme = sell(sam, id, "Acme", 5)
    for _ in 0..2 { air(pat, id, "Acme", 1) }
    cut_to(sam, id, "Acme", 2)
    tab = sam.open_tab("/series/{id}/promises/{acme.id}")
    expect tab.texts(css("hgroup p")) == ["Delivered as cut 2 aired of 5 first promised"]
    expect tab.is_visible("2 promised = 2 aired + 0 owed")

    pat.send(Server.airings.take_back(acme.id, 2))
    wait(5s)
    expect tab.texts(css("hgroup p")) == ["Safe Done by Game 1"]
    expect tab.is_visible("2 promised = 1 aired + 1 owed")
  })
}

test "only a promise that aired all that was first promised is filtered as delivered"
    with scenarios, test_tabs {
  play(() => {
    (pat, sam, id) = empty_series(slots: 2)
    for (sponsor, mentions) in [("Acme", 6), ("Zest", 1), ("Bolt", 2)] {
      _ = sell(sam, id, sponsor, mentions)
    }

    for (sponsor, total) in [("Acme", 4), ("Acme", 1), ("Bolt", 0)] {
      cut_to(sam, id, sponsor, total)
    }

    tab = sam.open_tab("/series/{id}/promises")
    expect column(tab, 3) == ["Safe", "Safe", "Withdrawn"]
    for sponsor in ["Acme", "Zest"] { air(pat, id, sponsor, 1) }
    wait(5s)
    expect column(tab, 3) == ["Delivered as cut", "Delivered", "Withdrawn"]
    expect column(tab, 4) == ["1 aired of 6 first promised", "Nothing owed", "Nothing owed"]

    (status, sponsor) = each(("Delivered", "Zest"), ("Delivered as cut", "Acme"))
    filter_by(tab, "Status", status)
    expect column(tab, 1) == [sponsor]
  })
}
