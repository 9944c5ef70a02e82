// The example in README.md, step by step, with the figures that it quotes.
import test_tabs { BrowserTab, css, open_tab }
import server/scenarios { checkpoint }
import ./helpers { column, mailed_code, mark_the_rest, preview, sign_in_by_form }
import ./main { play }

fn make_promise(tab: BrowserTab, sponsor: Str, mentions: Str) {
  tab.click("New promise")
  _ = preview(tab, sponsor, mentions, "")
  tab.click("Make promise")
}

fn log_a_win(tab: BrowserTab, team: Str) {
  tab.click("Log the result")
  tab.click("{team} won")
}

test "the README's example runs as shown" with scenarios, test_tabs {
  play(() => {
    (pat, since) = (open_tab("/"), checkpoint())
    sign_in_by_form(pat, "pat", "a-password")
    pat.click("People")
    pat.click("Invite someone")
    pat.type("Their name", "Sam")
    pat.type("Their email", "sam@example.com")
    pat.type("Their role", "sales")
    pat.click("Send invitation")
    sam = open_tab("/reset#{mailed_code("sam", since)}", browser: "private")
    sam.type("Password", "sams-password")
    sam.click("Set password")
    sam.click("Sign in with it")
    sign_in_by_form(sam, "sam", "sams-password")

    pat.click("Series")
    pat.click("New series")
    pat.type("Name of the series", "Finals")
    pat.type("First team", "Ridge")
    pat.type("Second team", "Harbor")
    pat.type(css("[name=slots]"), "4")
    pat.click("Create series")

    scenarios.wait(5s)
    sam.click(css(".series-link"))
    make_promise(sam, "Acme", "10")
    expect sam.is_visible("Acme: Safe. Done by Game 3.")
    make_promise(sam, "Bolt", "8")
    expect sam.is_visible("Bolt: At risk. Needs Game 5, with 2 mentions uncertain.")

    scenarios.wait(5s)
    expect pat.is_visible("0 aired · 4 to go · 0 open")
    for _ in 0..4 { pat.click("Mark aired: Acme") }
    expect pat.is_visible("18 promised = 4 aired + 14 owed")

    log_a_win(pat, "Ridge")
    expect pat.is_visible("Ridge ahead 1–0") and pat.texts(css(".at-risk b")) == ["Bolt"]
    expect pat.is_visible("Riding on Game 2")
    expect pat.texts(css(".outcome:last-child > *"))
      == ["A win for Harbor", "Game 5 becomes certain.", "Made safe: Bolt"]

    mark_the_rest(pat)
    log_a_win(pat, "Harbor")
    pat.click("Promises")
    expect pat.is_visible("Tied 1–1") and pat.is_visible("18 promised = 8 aired + 10 owed")
    expect (column(pat, 1)[1], column(pat, 3)[1], column(pat, 4)[1])
      == ("Bolt", "Safe", "Done by Game 5")
  })
}
