import calls { Seen }
import sim
import test_tabs { BrowserTab, css }
import server/scenarios { TestClient, wait }
import ./airings
import ./helpers {
  air, aired, book_of, change_wording, column, cut_to, empty_series, filter_by, log_results,
  new_promise_form, new_series, plans, play_games, preview, sell,
}
import ./main { play }
import ./state { SponsorName, Stamp }

fn promise_names(sponsors: [SponsorName]) -> List<Text> {
  made = Stamp { by: "sam", at: Moment.epoch() }
  promises = sponsors.map(sponsor => (Text(""), Promise { sponsor, script: "", made, promised: 1 }))
  name_promises(promises).map(it => it.name)
}

expect promise_names([]).is_empty() and promise_names(["Cola", "Colas"]) == ["Cola", "Colas"]

expect promise_names(["Éclair", "Acme", "éCLAIR ", "Eclair", "Éclair"])
  == ["Éclair (no. 1)", "Acme", "éCLAIR  (no. 3)", "Eclair", "Éclair (no. 5)"]

// Ridge has won Game 1, and the plan for the rest is CC CC CC CA CC CC, with five left over.
fn two_colas() -> (TestClient, TestClient, Text) {
  (pat, sam, id) = empty_series(slots: 2)
  log_results(pat, id, "1")
  for (sponsor, mentions) in [("Cola", 7), ("Acme", 1), ("Cola", 9)] {
    _ = sell(sam, id, sponsor, mentions)
  }

  (pat, sam, id)
}

test "tonight's screen tells two promises to one sponsor apart, and the booth doesn't"
    with scenarios, test_tabs {
  play(() => {
    (pat, _, id) = two_colas()
    (tab, booth) = (pat.open_tab("/series/{id}"), pat.open_tab("/series/{id}/booth"))
    expect tab.texts(css(".rundown h3, .rundown small")) == ["Cola (no. 1)", "0 of 2 aired"]
    expect tab.texts(css(".outcome:last-child > *"))
      == ["A win for Harbor", "Game 5 becomes certain.", "Made safe: Cola (no. 1) and Acme"]
    expect tab.texts(css(".at-risk b")) == ["Cola (no. 1)", "Acme", "Cola (no. 3)"]
    expect tab.has_text(css(".at-risk li:last-child"), "5 mentions won't fit")
    expect booth.texts(css(".times, .reads h2")) == ["2 to go", "Cola"]

    tab.click("Mark aired: Cola (no. 1)")
    expect tab.is_visible("Logged a mention of Cola (no. 1).")
    log_results(pat, id, "11")
    wait(5s)
    expect tab.is_visible("Left short: Cola (no. 1), Acme, and Cola (no. 3)")
  })
}

test "the table, the plan and a promise's page tell them apart" with scenarios, test_tabs {
  play(() => {
    (pat, sam, id) = two_colas()
    tab = sam.open_tab("/series/{id}/promises")
    expect column(tab, 1) == ["Cola (no. 1)", "Acme", "Cola (no. 3)"]
    expect column(tab, 2) == ["1", "2", "3"]
    tab.click("Plan")
    expect tab.texts(css("#game-5 li, #game-6 li, .left-out li"))
      == ["Cola (no. 1) ×1", "Acme ×1", "Cola (no. 3) ×2", "Cola (no. 3) ×5"]

    tab.click(css(".left-out a"))
    expect tab.texts(css("h1")) == ["Cola (no. 3)"] and tab.title() == "Cola (no. 3)"
    tab.click("Cut or withdraw")
    expect tab.is_visible("Cut the promise to Cola (no. 3)")

    truck = pat.open_tab(tab.address())
    truck.click("Log an airing")
    truck.click("In Game 1")
    expect truck.is_visible("Logged a mention of Cola (no. 3).")
  })
}

test "the notice of a new promise tells them apart, and the table's search finds that name"
    with scenarios, test_tabs {
  play(() => {
    (_, sam, id) = empty_series(slots: 2)
    _ = sell(sam, id, "Cola", 1)
    tab = new_promise_form(sam, id)
    tab.type("Sponsor", "COLA")
    tab.type("Mentions promised", "1")
    tab.click("Make promise")
    expect tab.is_visible("COLA (no. 2): Safe. Done by Game 1.")
    tab.type("Search", "(no. 2)")
    wait(1s)
    expect column(tab, 1) == ["COLA (no. 2)"]
  })
}

test "a withdrawn promise still counts, and one in another series or to a former sponsor doesn't"
    with scenarios, test_tabs {
  play(() => {
    (pat, sam, id) = empty_series(slots: 2)
    _ = sell(sam, new_series(pat, slots: 3), "Cola", 1)
    for sponsor in ["Cola", "COLA"] { _ = sell(sam, id, sponsor, 1) }
    cut_to(sam, id, "Cola", 0)
    tab = pat.open_tab("/series/{id}")
    expect tab.texts(css(".rundown h3")) == ["COLA (no. 2)"]
    change_wording(sam, id, "Cola", it => { it.sponsor = "Kola" })
    wait(5s)
    expect tab.texts(css(".rundown h3")) == ["COLA"]
  })
}

test "a tick that's overtaken by a change of sponsor says which of their promises it now is"
    with scenarios, test_tabs {
  play(() => {
    (pat, sam, id) = empty_series(slots: 2)
    for sponsor in ["Cola", "Acme"] { _ = sell(sam, id, sponsor, 1) }
    tab = pat.open_tab("/series/{id}")
    tab.set_network(:late_request(2s))
    tab.click("Mark aired: Acme")
    change_wording(sam, id, "Acme", it => { it.sponsor = "Cola" })
    wait(5s)
    expect tab.has_text(css("body"), "That promise is now to Cola (no. 2). Check")
  })
}

test "two promises that are spelled alike each get their own airings" with scenarios {
  play(() => {
    (pat, sam, id) = empty_series(slots: 4)
    for mentions in [1, 6] { _ = sell(sam, id, "Cola", mentions) }
    play_games(pat, id, "1")
    expect aired(pat, id) == [1, 3]
  })
}

test "one screen ticks off two promises to one sponsor, from game to game"
    with scenarios, test_tabs {
  play(() => {
    (pat, sam, id) = empty_series(slots: 4)
    (_, second) = (sell(sam, id, "Cola", 1), sell(sam, id, "Cola", 6))
    tab = pat.open_tab("/series/{id}")
    ticks_by_game: List<List<Int>> = [[1, 2, 2, 2], [2, 2, 2], [], []]
    for places in ticks_by_game {
      for place in places { tab.click("Mark aired: Cola (no. {place})") }
      tab.click("Log the result")
      tab.click("Ridge won")
    }

    expect tab.is_visible("Promises that fell short") and tab.is_visible("None. Nothing is owed.")
    tab.click("Promises")
    expect column(tab, 3) == ["Delivered", "Delivered"]
    tab.visit("/series/{id}/promises/{second.id}")
    expect tab.texts(css(".by-game li")) == ["Game 1 3 aired", "Game 2 3 aired"]
  })
}

test "a sponsor whose own name ends like a place in line keeps it as typed"
    with scenarios, test_tabs {
  play(() => {
    (_, sam, id) = empty_series(slots: 4)
    for sponsor in ["Studio (no. 2)", "Studio"] { _ = sell(sam, id, sponsor, 1) }
    tab = sam.open_tab("/series/{id}/plan")
    expect tab.texts(css(".block a")) == ["Studio (no. 2)", "Studio"]
    expect tab.count(css(".place")) == 0

    _ = sell(sam, id, "STUDIO (no. 2)", 1)
    wait(5s)
    expect tab.texts(css(".block a"))
      == ["Studio (no. 2) (no. 1)", "Studio", "STUDIO (no. 2) (no. 3)"]
    expect tab.texts(css(".place")) == ["(no. 1)", "(no. 3)"]
    tab.click("Booth")
    expect tab.texts(css(".reads h2")) == ["Studio (no. 2)", "Studio", "STUDIO (no. 2)"]
  })
}

// The first and the last field of each line.
fn downloaded(tab: BrowserTab) -> List<Text> {
  tab.click("Download")
  lines = tab.downloads()[0].text().replace("\u{feff}", "").replace("\"", "").lines()
  lines.map(line => "{line.cut(',').0}: {line.cut_last(',').1 else ""}")
}

test "the log tells them apart, and its download has the plain name and the place in line"
    with scenarios, test_tabs {
  play(() => {
    (pat, _, id) = two_colas()
    air(pat, id, "Cola", 2)
    wait(1m)
    air(pat, id, "Acme", 2)
    tab = pat.open_tab("/series/{id}/log")
    expect column(tab, 1) == ["Acme", "Cola (no. 1)"]
    expect downloaded(tab) == ["Sponsor: In line", "Acme: 2", "Cola: 1"]
    tab.click("Take back airing 1 of Cola (no. 1)")
    expect tab.has_text(css("dialog"), "Cola (no. 1) will be owed it again")
  })
}

test "the log's filter gathers all of a sponsor's rows, whatever their capitals"
    with scenarios, test_tabs {
  play(() => {
    (pat, sam, id) = two_colas()
    _ = sell(sam, id, "COLA", 1)
    for (sponsor, game) in [("Cola", 1), ("Acme", 1), ("COLA", 2)] {
      air(pat, id, sponsor, game)
      wait(1m)
    }

    tab = sam.open_tab("/series/{id}/log")
    filter_by(tab, "Sponsor", "Cola")
    expect column(tab, 1) == ["COLA (no. 4)", "Cola (no. 1)"]
    tab.press("escape")
    expect downloaded(tab) == ["Sponsor: In line", "COLA: 4", "Cola: 1"]
    tab.type("Search", "(no. 4)")
    wait(1s)
    expect column(tab, 1) == ["COLA (no. 4)"]
  })
}

test "in Plan, a name of any length keeps its place in line on one line" with scenarios, test_tabs {
  set_time_limit(2m)
  play(() => {
    (pat, sam, id) = empty_series(slots: 2)
    for letters in 1..=10 {
      for _ in 0..2 { _ = sell(sam, id, "Harbor {"n".repeat(letters)}", 1) }
    }

    tab = pat.open_tab("/series/{id}/plan")
    for width in [390, 1280] {
      tab.resize(width, 800)
      heights = tab.bounding_boxes(css(".block .place")).map(box => box.height)
      expect heights.size == 20 and heights.all(height => height < 20.0)
    }
  })
}

// ## Spellings that look alike

test "a phone's apostrophe doesn't get a sponsor a game's limit twice" with scenarios, test_tabs {
  play(() => {
    (pat, sam, id) = empty_series(slots: 4, most_per_sponsor: 2)
    for sponsor in ["McDonald's", "McDonald’s"] { _ = sell(sam, id, sponsor, 8) }
    expect plans(sam, id)
      == ["McDonald's (no. 1) 2-2-2-2 Safe", "McDonald’s (no. 2) 0-0-0-0-2-2-2 No room, held back"]

    for sponsor in ["McDonald's", "McDonald’s"] {
      air(pat, id, sponsor, 1)
      wait(1m)
    }

    tab = pat.open_tab("/series/{id}/log")
    filter_by(tab, "Sponsor", "McDonald's")
    expect column(tab, 1) == ["McDonald’s (no. 2)", "McDonald's (no. 1)"]
  })
}

test "the preview takes any spacing for the same sponsor, but not a hyphen or no space"
    with scenarios, test_tabs {
  play(() => {
    (_, sam, id) = empty_series(slots: 4, most_per_sponsor: 2)
    _ = sell(sam, id, "Coca Cola", 2)
    tab = new_promise_form(sam, id)
    for sponsor in ["coca  cola", "coca\u{a0}cola"] {
      expect preview(tab, sponsor, "8", "")
        == "At risk. Needs Game 5, with 2 mentions uncertain. Held back by a limit."
    }

    for sponsor in ["Coca-Cola", "CocaCola"] {
      expect preview(tab, sponsor, "8", "") == "Safe. Done by Game 4."
    }
  })
}

test "a change to a look-alike sponsor can't take another promise out of Safe" with scenarios {
  play(() => {
    (_, sam, id) = empty_series(slots: 4, most_per_sponsor: 2)
    _ = (sell(sam, id, "Acme", 2), sell(sam, id, "McDonald's", 7))
    before = book_of(sam, id)
    expect change_wording(sam, id, "Acme", it => { it.sponsor = "McDonald’s" }) fails e
      and e.message == "That would take McDonald's out of Safe, so nothing was saved."
    expect book_of(sam, id) == before
  })
}

test "respelling a sponsor is a recorded change, and the name stays as it's typed" with scenarios {
  play(() => {
    (_, sam, id) = empty_series(slots: 4, most_per_sponsor: 2)
    _ = sell(sam, id, "Joe's Bar", 2)
    respelled: Text = each("Joe’s Bar", "Joe's  Bar", "Joe's\u{a0}Bar")
    change_wording(sam, id, "Joe's Bar", it => { it.sponsor = respelled })
    entry = book_of(sam, id).entries[0]
    expect entry.name == respelled and entry.first_sponsor == "Joe's Bar"
    expect entry.amendments.map(it => it.terms) == [:sponsor("Joe's Bar", respelled)]
  })
}

// What may stand between two words of a name. Each of these makes another sponsor than the rest.
type Joint = apostrophe | gap | apostrophe_and_gap | hyphen | backtick | nothing

// These are all of Unicode's white space.
const spaces = " \u{a0}\t\n\u{b}\u{c}\r\u{85}\u{1680}\u{2000}\u{2001}\u{2002}\u{2003}\u{2004}"
  + "\u{2005}\u{2006}\u{2007}\u{2008}\u{2009}\u{200a}\u{2028}\u{2029}\u{202f}\u{205f}\u{3000}"

expect spaces.chars.list().all(space => spelling.key_of("a{space}b") == spelling.key_of("a b"))

fn drawn_from(choices: Str, count: Int) -> Text {
  var drawn = ""
  for _ in 0..count { drawn.push_char(sim.one_of(choices.chars.list())) }
  drawn
}

// One of the ways to type the name that has these joints.
fn any_spelling(joints: [Joint]) -> Text {
  var name = drawn_from(spaces, Sim.below(3)) + drawn_from("oO", 1)
  for joint in joints {
    (apostrophe, gap) = (drawn_from("'‘’", 1), drawn_from(spaces, 1 + Sim.below(3)))
    name += match joint {
      :apostrophe => apostrophe
      :gap => gap
      :apostrophe_and_gap => apostrophe + gap
      :hyphen => "-"
      :backtick => "`"
      :nothing => ""
    }

    name += drawn_from("éÉ", 1)
  }

  name + drawn_from(spaces, Sim.below(3))
}

test "two spellings are one sponsor exactly when they differ in capitals, apostrophes or spacing" (
  joints: [Joint; 3],
  other_middle: Joint?,
) with scenarios {
  set_time_limit(2m)
  others = [joints[0], other_middle else joints[1], joints[2]]
  (first, second, is_same) = (any_spelling(joints), any_spelling(others), joints == others)
  play(() => {
    (pat, sam, id) = empty_series(slots: 4, most_per_sponsor: 2)
    _ = sell(sam, id, first, 8)
    previewed = book_of(sam, id).try_promise(second, 8, none)
    expect sell(sam, id, second, 8).placement == previewed
    expect plans(sam, id)
      == if is_same {
        ["{first} (no. 1) 2-2-2-2 Safe", "{second} (no. 2) 0-0-0-0-2-2-2 No room, held back"]
      } else {
        ["{first} 2-2-2-2 Safe", "{second} 2-2-2-2 Safe"]
      }

    pat.send(Server.airings.log(Seen.of(book_of(pat, id).entries[1].ticket), 1))
    expect pat.send(Server.airings.all(id))[0].filed_under == if is_same { first } else { second }
  })
}
