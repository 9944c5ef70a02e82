// The notice of what was just logged, and its Undo.
import test_tabs { BrowserTab, css }
import server/scenarios { TestClient, becomes_true, wait }
import ./airings { air }
import ./limits { series_with }
import ./main { play }
import ./promises { sell }
import ./rest_aired { aired, mark_the_rest }
import ./schedule { set_slots }

// Tonight's list is four each for Acme and Bolt, and Pat has just ticked Bolt.
fn after_bolts_tick() -> (TestClient, Text, BrowserTab) {
  (pat, sam, id) = series_with(none)
  set_slots(pat, id, 1, 8)
  for sponsor in ["Acme", "Bolt"] { _ = sell(sam, id, sponsor, 4) }
  tab = pat.open_tab("/series/{id}")
  tab.click("Mark aired: Bolt")
  expect tab.is_visible("Logged a mention of Bolt.") and tab.is_visible("Undo")
  (pat, id, tab)
}

test "on a slow line, Undo waits for the press that it will take back" with scenarios, test_tabs {
  play(() => {
    (pat, id, tab) = after_bolts_tick()
    tab.set_network(:late_reply(1.5s))
    is_tick = each(true, false)
    if is_tick { tab.click("Mark aired: Acme") } else { mark_the_rest(tab) }
    for _ in 0..10 {
      expect not tab.is_visible("Undo") and not tab.is_visible("Logged a mention of Bolt.")
      wait(100ms)
    }

    notice = if is_tick { "Logged a mention of Acme." } else { "Logged 7 mentions." }
    expect becomes_true(2s, () => tab.is_visible(notice))
    tab.click("Undo")
    expect aired(pat, id) == [0, 1]
  })
}

test "the earlier notice doesn't return when the next press is refused" with scenarios, test_tabs {
  play(() => {
    (pat, id, tab) = after_bolts_tick()
    tab.set_network(:late_request(1.5s))
    if each(true, false) { tab.click("Mark aired: Acme") } else { mark_the_rest(tab) }
    air(pat, id, "Acme", 1)
    wait(3s)
    expect tab.count(css("#notices")) == 1 and not tab.is_visible("Undo")
    expect aired(pat, id) == [1, 1]
  })
}

test "a question that's canceled leaves the notice and its Undo" with scenarios, test_tabs {
  play(() => {
    (pat, id, tab) = after_bolts_tick()
    tab.click("Mark the rest aired")
    tab.click("Cancel")
    tab.click("Undo")
    expect aired(pat, id) == [0, 0]
  })
}
