import tasks
import test_tabs { css }
import server/scenarios { wait }
import ../share/best_of_seven { series_of }
import ./helpers { log_results, new_series, producer, score_of, staff, swap_teams }
import ./main { play }

test "the scoreboard follows a series from its first game to its last" with scenarios, test_tabs {
  play(() => {
    pat = producer()
    id = new_series(pat, slots: 3)
    tab = pat.open_tab("/series/{id}")
    expect tab.is_visible("Best of seven")
    for winner in ["Harbor won", "Ridge won", "Harbor won"] {
      tab.click("Log the result")
      tab.click(winner)
    }

    expect tab.texts(css(".wins")) == ["1", "2"] and tab.is_visible("Harbor ahead 2–1")
    expect tab.texts(css(".game-strip small"))
      == ["Harbor", "Ridge", "Harbor", "Up next", "Certain", "If necessary", "If necessary"]

    log_results(pat, id, "22")
    tab.reload()
    expect tab.is_visible("Harbor won 4–1") and not tab.is_visible("Log the result")
    expect tab.texts(css(".game-strip small"))[4..] == ["Harbor", "Not needed", "Not needed"]
    expect log_results(pat, id, "1") fails e and e.message == "This series is already over."
  })
}

test "each team's button has the score that its win would make, and Not yet logs nothing"
    with scenarios, test_tabs {
  play(() => {
    pat = producer()
    id = new_series(pat, slots: 4)
    (games, if_ridge, if_harbor) =
      each(("1", "Ridge ahead 2–0", "Tied 1–1"), ("111", "Ridge won 4–0", "Ridge ahead 3–1"))
    log_results(pat, id, games)
    tab = pat.open_tab("/series/{id}")
    tab.click("Log the result")
    expect tab.is_visible("Who won Game {games.size + 1}?")
    expect tab.texts(css(".choices button > *")) == ["Ridge", if_ridge, "Harbor", if_harbor]
    tab.click("Not yet")
    expect tab.count(css("dialog")) == 0 and score_of(pat, id).winners == series_of(games)
  })
}

test "a producer gives an earlier game to the other team, and reopens the last"
    with scenarios, test_tabs {
  play(() => {
    pat = producer()
    id = new_series(pat, slots: 3)
    log_results(pat, id, "1111")
    tab = pat.open_tab("/series/{id}")
    tab.click("Correct a result")
    tab.click("Give Game 2 to Harbor")
    tab.click("Change the result")
    expect tab.is_visible("Ridge ahead 3–1")
    tab.click("Correct a result")
    tab.click("Reopen Game 4")
    tab.click("Reopen it")
    expect score_of(pat, id).winners == series_of("121")
  })
}

test "a correction can't make a series that couldn't have happened" with scenarios {
  play(() => {
    pat = producer()
    id = new_series(pat, slots: 3)
    expect pat.send(Server.results.reopen(Seen.of(score_of(pat, id)))) fails e
      and e.message == "No result has been logged yet."
    log_results(pat, id, "11122")
    seen = Seen.of(score_of(pat, id))
    expect pat.send(Server.results.swap_winner(seen, 4)) fails e
      and e.message.contains("ended sooner")
    expect pat.send(Server.results.swap_winner(seen, 6)) fails e
      and e.message == "Game 6 has no result yet."
  })
}

test "when two producers log the same game at once, it counts once" with scenarios {
  play(() => {
    producers = [producer(), staff("quinn", :producer)]
    id = new_series(producers[0], slots: 3)
    logging = Server.results.log(Seen.of(score_of(producers[0], id)), :first)
    replies = tasks.map_index(2, i => producers[i].post_call(logging))
    expect replies.count(reply => reply.status() == 200) == 1
    expect score_of(producers[0], id).winners == series_of("1")
  })
}

test "a result that arrives late doesn't undo a reopening" with scenarios {
  play(() => {
    pat = producer()
    id = new_series(pat, slots: 3)
    logging = Server.results.log(Seen.of(score_of(pat, id)), :first)
    pat.send(logging)
    pat.send(Server.results.reopen(Seen.of(score_of(pat, id))))
    expect pat.send(logging) fails e
      and e.message.contains("The score or a team's name has changed")
  })
}

test "sales staff can't log or correct a result" with scenarios, test_tabs {
  play(() => {
    (pat, sam) = (producer(), staff("sam", :sales))
    id = new_series(pat, slots: 3)
    log_results(pat, id, "1")
    (tab, seen) = (sam.open_tab("/series/{id}"), Seen.of(score_of(sam, id)))
    expect not tab.is_visible("Log the result") and not tab.is_visible("Correct a result")
    expect sam.send(Server.results.log(seen, :first)) fails e and e.kind is :forbidden
    expect sam.send(Server.results.reopen(seen)) fails e and e.kind is :forbidden
    expect sam.send(Server.results.swap_winner(seen, 1)) fails e and e.kind is :forbidden
  })
}

test "a win doesn't go to the loser when the teams' names have just been swapped"
    with scenarios, test_tabs {
  play(() => {
    pat = producer()
    id = new_series(pat, slots: 3)
    log_results(pat, id, "111")
    tab = staff("quinn", :producer).open_tab("/series/{id}")
    tab.click("Log the result")
    tab.set_network(:late_request(2s))
    tab.click("Harbor won")
    swap_teams(pat, id)
    wait(5s)
    expect tab.is_visible("Harbor ahead 3–0") and tab.has_text(css("body"), "has changed since")
  })
}

test "a question that someone else answered doesn't come back when its game is reopened"
    with scenarios, test_tabs {
  play(() => {
    pat = producer()
    id = new_series(pat, slots: 3)
    tab = staff("quinn", :producer).open_tab("/series/{id}")
    tab.click("Log the result")
    log_results(pat, id, "1")
    wait(5s)
    expect tab.is_visible("Tonight: Game 2") and tab.count(css("dialog")) == 0
    pat.send(Server.results.reopen(Seen.of(score_of(pat, id))))
    wait(5s)
    expect tab.is_visible("Tonight: Game 1") and tab.count(css("dialog")) == 0
  })
}
