import test_tabs { css }
import server/scenarios { becomes_true }
import ./helpers {
  air, empty_series, log_results, new_promise_form, play_games, sold_series, staff,
}
import ./main { play }

test "an announcer's reads count down as the producer logs them" with scenarios, test_tabs {
  play(() => {
    (pat, _, id) = sold_series()
    play_games(pat, id, "1")
    tab = staff("ava", :announcer).open_tab("/")
    tab.click(css(".series-link"))
    expect tab.is_visible("To read in Game 2") and not tab.is_visible("Promises")
    expect tab.texts(css(".script")) == ["Brought to you by Acme.", "Brought to you by Bolt."]
    expect tab.texts(css(".times")) == ["1 to go", "2 to go"]

    for sponsor in ["Acme", "Bolt"] { air(pat, id, sponsor, 2) }
    expect becomes_true(15s, () => tab.texts(css(".times")) == ["1 to go"])
    expect tab.texts(css(".reads h2")) == ["Bolt"]

    log_results(pat, id, "111")
    expect becomes_true(15s, () => tab.is_visible("There's nothing left to read."))
    tab.visit("/series/{id}/promises")
    expect tab.is_visible("Only producers and sales staff can see the promises.")
  })
}

test "a promise with no script says so, on its page and in the booth" with scenarios, test_tabs {
  play(() => {
    (_, sam, id) = empty_series(slots: 4)
    tab = new_promise_form(sam, id)
    tab.type("Sponsor", "Acme")
    tab.type("Mentions promised", "2")
    tab.click("Make promise")
    tab.click("Acme")
    expect tab.is_visible("There's no script yet.")
    tab.click("Booth")
    expect tab.texts(css(".reads p, .reads h2"))
      == ["2 to go", "Acme", "There's no script, so just give their name."]
  })
}
