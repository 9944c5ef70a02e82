import test_tabs { css }
import server/scenarios
import ./helpers { change_wording, new_series, play_games, producer, sell, staff }
import ./main { play }

test "a producer sets up series, which are listed newest first" with scenarios, test_tabs {
  play(() => {
    pat = producer()
    tab = pat.open_tab("/")
    expect tab.is_visible("No series yet")
    _ = new_series(pat, slots: 3)
    tab.click("New series")
    tab.type("Name of the series", "Semifinal")
    tab.type("First team", "Lakes")
    tab.type("Second team", " lakes")
    tab.click("Create series")
    expect tab.is_visible("The two teams need different names.")
    tab.type("Second team", "Mesa")
    tab.click("Create series")
    tab.visit("/")
    expect tab.texts(css(".scoreboard .eyebrow")) == ["Semifinal", "Finals"]
  })
}

test "nobody but a producer can set up a series" with scenarios, test_tabs {
  play(() => {
    other = staff("sam", each(:sales, :announcer))
    expect not other.open_tab("/").is_visible("New series")
    expect new_series(other, slots: 3) fails e and e.message == "Only a producer can do that."
  })
}

test "a producer corrects a team's name" with scenarios, test_tabs {
  play(() => {
    pat = producer()
    tab = pat.open_tab("/series/{new_series(pat, slots: 3)}")
    tab.click("Setup")
    tab.type("Second team", "Summit")
    tab.click("Save names")
    expect tab.texts(css(".teams span")) == ["Ridge", "Summit"]
  })
}

test "no screen runs off the side of a phone or a tablet, even with the longest names"
    with scenarios, test_tabs {
  set_time_limit(3m)
  play(() => {
    (pat, sam) = (producer(), staff("sam", :sales))
    matchup = Matchup {
      title: "W".repeat(60),
      first_team: "M".repeat(30),
      second_team: "W".repeat(30),
    }

    id = pat.send(Server.series.create(matchup, 2, 60))
    made = sell(sam, id, "M".repeat(60), 999, most_per_game: 1)
    change_wording(sam, id, made.sponsor, it => { it.sponsor = "W".repeat(60) })
    play_games(pat, id, "111")
    tab = pat.open_tab("/")
    for width in [390, 820] {
      tab.resize(width, 800)
      for screen in ["", "/plan", "/promises", "/promises/{made.id}", "/log", "/booth", "/setup"] {
        tab.visit("/series/{id}{screen}")
        expect not tab.overflows_horizontally(css("body"))
      }
    }
  })
}
