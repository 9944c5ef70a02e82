// The standing that "New promise" and "Change limit" show for what's typed in them.
import test_tabs { css }
import server/scenarios { wait }
import ../share/planner { Limit }
import ./helpers {
  book_of, empty_series, limit_form, limit_to, new_promise_form, preview, previewed, sell,
}
import ./main { play }

const mistyped: List<Text> = ["1-2", "2-", "2e", "-"]

test "a new promise with a mistyped limit has no standing, until that's mended or cleared"
    with scenarios, test_tabs {
  play(() => {
    (_, sam, id) = empty_series(slots: 4)
    tab = new_promise_form(sam, id)
    expect preview(tab, "Acme", "10", "2")
      == "At risk. Needs Game 5, with 2 mentions uncertain. Held back by a limit."
    for typed in mistyped {
      tab.type("Most per game", typed)
      expect previewed(tab) == "It will be number 1 in line."
      tab.click("Make promise")
      expect tab.texts(css(".field-error")) == ["Enter a whole number."]
      expect book_of(sam, id).entries.is_empty()
    }

    tab.type("Most per game", "")
    expect previewed(tab) == "Safe. Done by Game 3."
  })
}

test "a mistyped number of mentions has no standing either" with scenarios, test_tabs {
  play(() => {
    (_, sam, id) = empty_series(slots: 4)
    tab = new_promise_form(sam, id)
    for typed in mistyped {
      expect preview(tab, "Acme", "2", "") == "Safe. Done by Game 1."
      expect preview(tab, "Acme", typed, "") == "It will be number 1 in line."
    }
  })
}

const at_one_a_game = "At risk. Needs Game 6, with 2 mentions uncertain. Held back by a limit."

test "a mistyped change of limit has no standing" with scenarios, test_tabs {
  play(() => {
    (_, sam, id) = empty_series(slots: 4)
    _ = sell(sam, id, "Acme", 6, most_per_game: 1)
    tab = limit_form(sam, id, "Acme")
    expect previewed(tab) == at_one_a_game
    for typed in mistyped {
      tab.type("Most per game", typed)
      expect previewed(tab) == ""
    }

    for (typed, standing) in [
      ("", "Safe. Done by Game 2."),
      ("2", "Safe. Done by Game 3."),
      ("1", at_one_a_game),
    ] {
      tab.type("Most per game", typed)
      expect previewed(tab) == standing
    }
  })
}

test "the preview stays with the field when someone else changes the limit and changes it back"
    with scenarios, test_tabs {
  play(() => {
    (_, sam, id) = empty_series(slots: 4)
    _ = sell(sam, id, "Acme", 6, most_per_game: 1)
    tab = limit_form(sam, id, "Acme")
    if each(true, false) { tab.type("Most per game", "2") }
    for most in [2, 1] {
      limit_to(sam, id, "Acme", most)
      wait(5s)
    }

    expect (tab.value("Most per game"), previewed(tab)) == ("1", at_one_a_game)
  })
}

// ## Anything that's typed

table Key | text: Str {
  one     | "1"
  two     | "2"
  zero    | "0"
  minus   | "-"
  plus    | "+"
  point   | "."
  letter  | "e"
  space   | " "
  arabic  | "٢"
}

type Keys = List<Key> where it.size <= 3
type Few = Int where 1 <= it <= 2
type Step = retype(Keys) | backspace | someone_else_saves(Few?)
type Steps = List<Step> where it.size <= 4

// Saving is the judge, so this doesn't have to know what makes a limit.
test "a preview is the standing that saving gives, and there's none if saving is refused" (
  is_new: Bool,
  steps: Steps,
) with scenarios, test_tabs {
  set_time_limit(5m)
  play(() => {
    (_, sam, id) = empty_series(slots: 4)
    _ = sell(sam, id, "Acme", 6, most_per_game: 1)
    tab = if is_new { new_promise_form(sam, id) } else { limit_form(sam, id, "Acme") }
    if is_new { _ = preview(tab, "Zest", "9", "") }
    for step in steps {
      match step {
        :retype(keys) => tab.type("Most per game", keys.map(it => it.text).join(""))
        :backspace => tab.press_in("Most per game", "backspace")
        :someone_else_saves(most) => {
          limit_to(sam, id, "Acme", most.map(it => Limit(it)))
          wait(5s)
        }
      }
    }

    shown = tab.texts(css("dialog [role=status] :is(.success, .warning, .danger)"))
    tab.click(css("dialog button.primary"))
    if tab.screen().contains("changed since") { tab.click("Save") }
    if tab.count(css("dialog")) == 1 {
      expect shown.is_empty() and tab.count(css(".field-error")) == 1
    } else if is_new {
      expect shown.map(it => "Zest: {it}") == tab.texts(css(".toast > :not(button)"))
    } else {
      on_its_page = tab.texts(css("hgroup p:last-child"))
      expect shown.map(it => it.replace(".", "")) == on_its_page.map(it => it.replace(".", ""))
    }
  })
}
