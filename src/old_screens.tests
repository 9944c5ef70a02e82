// Tries each decision that a screen offers against each change that can overtake it on its way to
// the server. It goes by the words on the screen, so it doesn't care what a call is sent.
import calls { Seen }
import test_tabs { BrowserTab, css }
import server/scenarios { TestClient, wait }
import ./airings
import ./helpers {
  air, air_the_rest, book_of, change_wording, column, cut_to, entry_of, limit_to, log_results,
  new_promise_form, play_games, score_of, set_game_limit, set_slots, sold_series, swap_teams,
}
import ./main { play }
import ./results
import ./series

data Crew { pat: TestClient, sam: TestClient, id: Text }

// Ridge won Game 1, in which Acme aired three times. Bolt is on tonight's list, and hasn't aired.
fn second_night() -> Crew {
  (pat, sam, id) = sold_series()
  play_games(pat, id, "1")
  Crew { pat, sam, id }
}

table Decision | last_press: Str     | meaning: Str {
  tick         | "Mark aired: Bolt"  | "Bolt aired in Game 2"
  log_airing   | "In Game 2"         | "Bolt aired in Game 2"
  the_rest     | "Mark as aired"     | "Bolt aired in Game 2, Bolt aired in Game 2, Acme aired in Game 2"
  take_back    | "Take it back"      | "Acme's airing 1 was taken back"
  withdraw     | "Cut promise"       | "Bolt was cut from 5 to 0"
  limit        | "Save"              | "Bolt's limit went from 0 to 2"
  log_result   | "Harbor won"        | "Harbor won Game 2"
  give_game    | "Change the result" | "Harbor won Game 1"
  reopen       | "Reopen it"         | "Game 1 has no result"
}

// Opens the screen, and does all but the last press.
fn begin(crew: Crew, decision: Decision) -> BrowserTab {
  Crew { pat, sam, id } = crew
  bolt = "/promises/{entry_of(pat, id, "Bolt").id}"
  (screen, presses): (Text, List<Text>) = match decision {
    :tick => ("", [])
    :log_airing => (bolt, ["Log an airing"])
    :the_rest => ("", ["Mark the rest aired"])
    :take_back => ("/log", ["Take back airing 1 of Acme"])
    :withdraw => (bolt, ["Cut or withdraw"])
    :limit => (bolt, ["Change limit"])
    :log_result => ("", ["Log the result"])
    :give_game => ("", ["Correct a result", "Give Game 1 to Harbor"])
    :reopen => ("", ["Correct a result", "Reopen Game 1"])
  }

  tab = (if decision is :withdraw | :limit { sam } else { pat }).open_tab("/series/{id}{screen}")
  for press in presses { tab.click(press) }
  if decision is :withdraw { tab.type("New total", "0") }
  if decision is :limit { tab.type("Most per game", "2") }
  tab
}

table Change    | is_harmless: Bool {
  new_script    | true
  more_slots    | true
  game_limit    | true
  new_limit     | false
  new_sponsor   | false
  cut           | false
  airing        | false
  rest_aired    | false
  taking_back   | false
  swapped_teams | false
  next_result   | false
  tying_result  | false
  other_winner  | false
  reopening     | false
}

fn make_change(crew: Crew, change: Change) {
  Crew { pat, sam, id } = crew
  match change {
    :new_script => change_wording(sam, id, "Bolt", it => { it.script = "Bolt!" })
    :more_slots => set_slots(pat, id, 2, 9)
    :game_limit => set_game_limit(pat, id, 2, 1)
    :new_limit => limit_to(sam, id, "Bolt", 1)
    :new_sponsor => change_wording(sam, id, "Bolt", it => { it.sponsor = "Zest" })
    :cut => cut_to(sam, id, "Bolt", 3)
    :airing => air(pat, id, "Bolt", 2)
    :rest_aired => { _ = air_the_rest(pat, id) }
    :taking_back => pat.send(Server.airings.take_back(entry_of(pat, id, "Acme").id, 2))
    :swapped_teams => swap_teams(pat, id)
    :next_result => log_results(pat, id, "1")
    :tying_result => log_results(pat, id, "2")
    :other_winner => pat.send(Server.results.swap_winner(Seen.of(score_of(pat, id)), 1))
    :reopening => pat.send(Server.results.reopen(Seen.of(score_of(pat, id))))
  }
}

// All that's on record, in the words of `Decision.meaning`.
fn facts(crew: Crew) -> List<Text> {
  var found = List<Text>()
  for it in crew.pat.send(Server.airings.all(crew.id)) {
    found.push("{it.sponsor} aired in Game {it.game}")
    if it.taken_back_by is not none {
      found.push("{it.sponsor}'s airing {it.number} was taken back")
    }
  }

  for entry in book_of(crew.pat, crew.id).entries {
    for amendment in entry.amendments {
      if amendment.terms is :cut(from, to) {
        found.push("{entry.sponsor} was cut from {from} to {to}")
      }

      // A limit is the promise's, whoever its sponsor is by then.
      if amendment.terms is :limit(from, to) {
        found.push("{entry.first_sponsor}'s limit went from {from else 0} to {to else 0}")
      }
    }
  }

  board = crew.pat.send(Server.series.one(crew.id))
  for game in 1..=7 {
    found.push(match board.score.winners.get(game - 1) {
      some(:first) => "{board.matchup.first_team} won Game {game}"
      some(:second) => "{board.matchup.second_team} won Game {game}"
      none => "Game {game} has no result"
    })
  }

  found
}

test "a decision that's overtaken does what its screen said, or nothing" with scenarios, test_tabs {
  set_time_limit(5m)
  (decision, change) = (each(Decision.all), each(Change.all))
  play(() => {
    crew = second_night()
    tab = begin(crew, decision)
    tab.set_network(:late_request(2s))
    tab.click(decision.last_press)
    make_change(crew, change)
    before = facts(crew)
    wait(5s)
    after = facts(crew)
    news = after.filter(fact => after.count(it => it == fact) > before.count(it => it == fact))
    expect news.join(", ") == decision.meaning
      or (after == before and not is_harmless(change, decision))
  })
}

// The game's slots and limit decide what's on its list, so they matter to marking the rest.
fn is_harmless(change: Change, decision: Decision) -> Bool {
  change.is_harmless and not (decision is :the_rest and change is :more_slots | :game_limit)
}

// Here the screen has caught up behind the question, which is about the list that it had before.
test "the rest is refused exactly when its list changes while the question is open"
    with scenarios, test_tabs {
  set_time_limit(5m)
  change = each(Change.all)
  play(() => {
    crew = second_night()
    tab = begin(crew, :the_rest)
    make_change(crew, change)
    wait(5s)
    before = facts(crew)

    // These leave nothing to go, so the question leaves with its button.
    if change is :rest_aired | :reopening {
      expect tab.has_text(css("body"), "This page changed before you could answer")
      expect tab.count(css("dialog")) == 0
      return
    }

    expect tab.is_visible("Mark 3 mentions as aired in Game 2?")
    tab.click("Mark as aired")
    if change is :new_script | :cut | :swapped_teams | :other_winner {
      expect tab.is_visible("Logged 3 mentions.") and facts(crew).size == before.size + 3
    } else {
      expect tab.has_text(css("body"), "The list has changed since you saw it")
      expect facts(crew) == before and not tab.is_visible("Undo")
    }
  })
}

// With Cola, Dune and Echo withdrawn, these sizes are safe, at risk and without room.
test "a new promise that's overtaken is announced as the table then shows it"
    with scenarios, test_tabs {
  set_time_limit(5m)
  (mentions, change) = (each("2", "9", "30"), each(Change.all))
  play(() => {
    crew = second_night()
    for sponsor in ["Cola", "Dune", "Echo"] { cut_to(crew.sam, crew.id, sponsor, 0) }
    tab = new_promise_form(crew.sam, crew.id)
    tab.type("Sponsor", "Fizz")
    tab.type("Mentions promised", mentions)
    tab.set_network(:late_request(2s))
    tab.click("Make promise")
    make_change(crew, change)
    wait(5s)
    expect tab.is_visible("Fizz: {column(tab, 3)[5]}. {column(tab, 4)[5]}.")
  })
}

test "other people's changes never open a dialog, even when they're undone"
    with scenarios, test_tabs {
  set_time_limit(5m)
  decision = each(Decision.all)
  there_and_back: [Change; 2] = each(
    [:next_result, :reopening],
    [:reopening, :next_result],
    [:other_winner, :other_winner],
    [:swapped_teams, :swapped_teams],
  )
  play(() => {
    crew = second_night()
    tab = begin(crew, decision)
    for change in there_and_back {
      dialogs = tab.count(css("dialog"))
      make_change(crew, change)
      wait(5s)
      expect tab.count(css("dialog")) <= dialogs
    }
  })
}

// ## Leaving the screen

// Reloads, and says whether the browser asked first, and whether the new page has a warning.
fn doubts_at_reload(tab: BrowserTab) -> (Bool, Bool) {
  warning = "Your last change may not have been saved before you left. Please check."
  tab.reload()
  (tab.browser_messages() == ["Leave site?"], tab.screen().contains(warning))
}

table Stage  | is_in_doubt: Bool {
  not_sent   | false
  unanswered | true
  just_saved | false
  saved      | false
}

fn reach(tab: BrowserTab, stage: Stage, last_press: Str) {
  if stage is :unanswered { tab.set_network(:late_reply(1.5s)) }
  if stage is not :not_sent { tab.click(last_press) }
  if stage is :saved { wait(3s) }
}

test "a reload puts a decision in doubt exactly while it's unanswered" with scenarios, test_tabs {
  set_time_limit(5m)
  (decision, stage) = (each(Decision.all), each(Stage.all))
  play(() => {
    tab = begin(second_night(), decision)
    reach(tab, stage, decision.last_press)
    expect doubts_at_reload(tab) == (stage.is_in_doubt, stage.is_in_doubt)
  })
}

test "a reload puts an Undo or a form in doubt exactly while it's unanswered"
    with scenarios, test_tabs {
  set_time_limit(5m)
  (last_press, stage) = (each("Undo", "Make promise", "Save games"), each(Stage.all))
  play(() => {
    crew = second_night()
    tab = (if last_press == "Make promise" { crew.sam } else { crew.pat }).open_tab(
      "/series/{crew.id}"
    )
    match last_press {
      "Undo" => tab.click("Mark aired: Bolt")
      "Make promise" => {
        tab.click("New promise")
        tab.type("Sponsor", "Fizz")
        tab.type("Mentions promised", "1")
      }
      else => {
        tab.click("Setup")
        tab.type("Mentions in Game 7", "1")
      }
    }

    reach(tab, stage, last_press)
    expect doubts_at_reload(tab) == (stage.is_in_doubt, stage.is_in_doubt)
  })
}
