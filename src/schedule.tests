import test_tabs { BrowserTab, css }
import server/scenarios { TestClient, wait }
import ./helpers {
  air, change_schedule, empty_series, finals, is_to_scale, log_results, mark_the_rest, new_series,
  producer, sell, set_slots, sold_series, staff, standings,
}
import ./main { play }
import ./series

fn slots_of(client: TestClient, id: Str) -> List<Slots> {
  client.send(Server.schedule.of(id)).games.map(game => game.slots)
}

test "a producer sets each game's slots and date, and is told of mistakes"
    with scenarios, test_tabs {
  play(() => {
    pat = producer()
    id = new_series(pat, slots: 3)
    tab = pat.open_tab("/series/{id}/setup")
    tab.type("Mentions in Game 2", "-1")
    tab.click("Save games")
    expect tab.is_visible("Enter a number from 0 to 60.")

    tab.type("Mentions in Game 2", "9")
    tab.type("Date of Game 1", "2027-03-05")
    tab.type("Date of Game 3", "2027-03-04")
    tab.click("Save games")
    expect tab.is_visible("This is before an earlier game.")

    tab.type("Date of Game 3", "2027-03-09")
    tab.click("Save games")
    expect slots_of(pat, id) == [3, 9, 3, 3, 3, 3, 3]
    expect pat.send(Server.schedule.of(id)).games[2].date == time.Date.parse("2027-03-09")
  })
}

test "an old schedule doesn't overwrite a newer one, and each has all seven games" with scenarios {
  play(() => {
    pat = producer()
    id = new_series(pat, slots: 3)
    as_it_was = pat.send(Server.schedule.of(id))
    set_slots(pat, id, 7, 0)
    expect pat.send(Server.schedule.save(id, Edit.of(as_it_was, as_it_was))) fails _
    expect change_schedule(pat, id, it => it.games.truncate(6)) fails e
      and e.message.contains("Games 1 to 7")
    expect slots_of(pat, id) == [3, 3, 3, 3, 3, 3, 0]
  })
}

test "saving a schedule leaves the other series alone" with scenarios {
  play(() => {
    pat = producer()
    (earlier, id, later) =
      (new_series(pat, slots: 3), new_series(pat, slots: 3), new_series(pat, slots: 3))
    set_slots(pat, id, 1, 9)
    expect slots_of(pat, id) == [9, 3, 3, 3, 3, 3, 3]
    for other in [earlier, later] { expect slots_of(pat, other) == [3, 3, 3, 3, 3, 3, 3] }
  })
}

test "sales staff can't make room for their own promises, or rename a team"
    with scenarios, test_tabs {
  play(() => {
    (id, sam) = (new_series(producer(), slots: 3), staff("sam", :sales))
    expect sam.open_tab("/series/{id}/setup").is_visible("Only a producer can do that.")
    saved = producer().send(Server.schedule.of(id))
    expect sam.send(Server.schedule.save(id, Edit.of(saved, saved))) fails e
      and e.kind is :forbidden
    expect sam.send(Server.series.rename(id, Edit.of(finals, finals))) fails e
      and e.kind is :forbidden
  })
}

fn blocks_by_game(tab: BrowserTab) -> List<Text> {
  List.filled_by(7, i => tab.texts(css("#game-{i + 1} li")).join(", "))
}

test "the plan shows what aired, what was wasted, what's to come and what's left out"
    with scenarios, test_tabs {
  play(() => {
    (pat, sam, id) = sold_series()
    air(pat, id, "Acme", 1)
    log_results(pat, id, "2")
    air(pat, id, "Bolt", 2)
    set_slots(pat, id, 5, 4)
    tab = sam.open_tab("/series/{id}/plan")
    expect blocks_by_game(tab) == [
      "Acme ×1 aired, 2 unused",
      "Bolt ×1 aired, Acme ×2",
      "Acme ×1, Bolt ×2",
      "Bolt ×2, Cola ×1",
      "Cola ×4",
      "Dune ×3",
      "Dune ×1, Echo ×2",
    ]
    expect tab.texts(css(".block-uncertain")) == ["Cola ×4", "Dune ×3", "Dune ×1", "Echo ×2"]

    // Each block also has a little padding, whatever its count.
    heights = tab.bounding_boxes(css("#game-3 li, #game-5 li")).map(box => box.height)
    expect is_to_scale(heights, [1.0, 2.0, 4.0], 5.0)
    expect tab.texts(css(".left-out li")) == ["Echo ×3"]
    expect tab.texts(css("#game-5 small")) == ["4 slots", "88% chance"]
  })
}

test "after a sweep, the plan shows what went unused and what never aired"
    with scenarios, test_tabs {
  play(() => {
    (pat, sam, id) = empty_series(slots: 4)
    _ = sell(sam, id, "Acme", 30)
    tab = sam.open_tab("/series/{id}/plan")
    expect tab.texts(css(".left-out h2, .left-out li")) == ["No room in any game", "Acme ×2"]

    mark_the_rest(pat.open_tab("/series/{id}"))
    log_results(pat, id, "1111")
    wait(5s)
    expect blocks_by_game(tab) == ["Acme ×4 aired", "4 unused", "4 unused", "4 unused", "", "", ""]
    expect tab.texts(css(".heading b"))[4..] == ["Not needed"; 3]
    expect tab.texts(css(".left-out h2, .left-out li")) == ["Never aired", "Acme ×26"]
    tab.click("Promises")
    expect tab.is_visible("The series is over, so nothing more can be promised.")
  })
}

// ## Overdue results. A scene starts on March 1.

fn set_date(client: TestClient, id: Str, game: GameNumber, date: Str) {
  change_schedule(client, id, it => { it.games[game - 1].date = time.Date.parse(date) })
}

fn warning(game: Int, date: Str) -> Text {
  "Game {game} was set for {date}, 2027 and has no result yet, so its slots may already be gone."
}

fn warnings(tab: BrowserTab) -> List<Text> { tab.texts(css(".overdue")) }

test "an overdue result is shown wherever slots are sold, until it's logged"
    with scenarios, test_tabs {
  set_time_limit(2m)
  play(() => {
    (pat, sam, id) = empty_series(slots: 2)
    log_results(pat, id, "1")
    set_date(pat, id, 2, "2027-02-28")
    acme = sell(sam, id, "Acme", 6)
    expect standings(sam, id) == "safe"

    screen = each("", "/plan", "/promises", "/promises/{acme.id}")
    tab = sam.open_tab("/series/{id}{screen}")
    expect warnings(tab) == [warning(2, "Feb 28")]
    if screen == "" or screen == "/promises" {
      tab.click("New promise")
      expect tab.texts(css("dialog .overdue")) == [warning(2, "Feb 28")]
    }

    log_results(pat, id, "1")
    wait(5s)
    expect warnings(tab).is_empty()
  })
}

test "the warning is about the earliest such game, and none once the series is over"
    with scenarios, test_tabs {
  play(() => {
    (pat, sam, id) = empty_series(slots: 2)
    tab = sam.open_tab("/series/{id}")
    for (game, date) in [(3, "2027-02-27"), (5, "2027-02-28"), (6, "2027-03-01")] {
      set_date(pat, id, game, date)
    }

    // Games 1, 2 and 4 have no date.
    wait(5s)
    expect warnings(tab) == [warning(3, "Feb 27")]
    log_results(pat, id, "111")
    wait(5s)
    expect warnings(tab) == [warning(5, "Feb 28")]

    // Either it's a sweep, or Game 6 is next and is dated today.
    log_results(pat, id, each("1", "22"))
    wait(5s)
    expect warnings(tab).is_empty()
  })
}

test "the warning appears on an open screen at the viewer's midnight" with scenarios, test_tabs {
  set_time_limit(2m)
  play(() => {
    (pat, sam, id) = empty_series(slots: 2)
    set_date(pat, id, 1, "2027-03-01")
    sam.open_tab("/").close()  // This signs in Sam's browser.
    tab = test_tabs.open_blank_tab("sam")

    // It's just after 23:00 there.
    tab.set_time_zone("Pacific/Kiritimati")
    tab.visit("/series/{id}/promises")
    wait(58m)
    expect warnings(tab).is_empty()
    wait(3m)
    expect warnings(tab) == [warning(1, "Mar 1")]
    expect warnings(pat.open_tab("/series/{id}/promises")).is_empty()
  })
}
