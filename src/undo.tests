// The notice of what was just logged, and its Undo.
import test_tabs { BrowserTab, css }
import server/scenarios { TestClient, becomes_true, wait }
import ./airings
import ./helpers { air, aired, empty_series, id_of, mark_the_rest, sell, set_slots, staff }
import ./main { play }
import ./people

// Tonight's list is four each for Acme and Bolt, and Pat has just ticked Bolt.
fn after_bolts_tick() -> (TestClient, Text, BrowserTab) {
  (pat, sam, id) = empty_series(slots: 4)
  set_slots(pat, id, 1, 8)
  for sponsor in ["Acme", "Bolt"] { _ = sell(sam, id, sponsor, 4) }
  tab = pat.open_tab("/series/{id}")
  tab.click("Mark aired: Bolt")
  expect tab.is_visible("Logged a mention of Bolt.") and tab.is_visible("Undo")
  (pat, id, tab)
}

test "on a slow line, Undo waits for the press that it will take back" with scenarios, test_tabs {
  play(() => {
    (pat, id, tab) = after_bolts_tick()
    tab.set_network(:late_reply(1.5s))
    is_tick = each(true, false)
    if is_tick { tab.click("Mark aired: Acme") } else { mark_the_rest(tab) }
    for _ in 0..10 {
      expect not tab.is_visible("Undo") and not tab.is_visible("Logged a mention of Bolt.")
      wait(100ms)
    }

    notice = if is_tick { "Logged a mention of Acme." } else { "Logged 7 mentions." }
    expect becomes_true(2s, () => tab.is_visible(notice))
    tab.click("Undo")
    expect aired(pat, id) == [0, 1]
  })
}

test "the earlier notice doesn't return when the next press is refused" with scenarios, test_tabs {
  play(() => {
    (pat, id, tab) = after_bolts_tick()
    tab.set_network(:late_request(1.5s))
    if each(true, false) { tab.click("Mark aired: Acme") } else { mark_the_rest(tab) }
    air(pat, id, "Acme", 1)
    wait(3s)
    expect tab.count(css("#notices")) == 1 and not tab.is_visible("Undo")
    expect aired(pat, id) == [1, 1]
  })
}

test "a tick that the page stops takes the earlier notice away too" with scenarios, test_tabs {
  play(() => {
    (_, id, tab) = after_bolts_tick()
    air(staff("quinn", :producer), id, "Acme", 1)
    expect becomes_true(5s, () => tab.is_visible("2 aired · 6 to go · 0 open"))
    tab.click("Mark aired: Acme")
    expect tab.has_text(css("#notices"), "has changed since") and not tab.is_visible("Undo")
  })
}

test "a question that's canceled leaves the notice and its Undo" with scenarios, test_tabs {
  play(() => {
    (pat, id, tab) = after_bolts_tick()
    tab.click("Mark the rest aired")
    tab.click("Cancel")
    tab.click("Undo")
    expect aired(pat, id) == [0, 0]
  })
}

test "an Undo that's on its way isn't lost to the next tick" with scenarios, test_tabs {
  play(() => {
    (pat, id, tab) = after_bolts_tick()
    tab.set_network(each(:late_request(1.5s), :lost_request(1)))
    tab.click("Undo")
    tab.click("Mark aired: Acme")
    wait(5s)
    expect aired(pat, id) == [1, 0] and tab.is_visible("Logged a mention of Acme.")
  })
}

test "an Undo that's refused says so, and the next one is still offered" with scenarios, test_tabs {
  play(() => {
    (pat, id, _) = after_bolts_tick()
    tab = staff("quinn", :producer).open_tab("/series/{id}")
    tab.click("Mark aired: Acme")
    pat.send(Server.people.set_role(id_of("quinn"), :sales))
    tab.click("Undo")
    expect tab.is_visible("Only a producer can do that.") and aired(pat, id) == [1, 1]

    pat.send(Server.people.set_role(id_of("quinn"), :producer))
    wait(5s)
    tab.click("Mark aired: Bolt")
    tab.click("Undo")
    expect aired(pat, id) == [1, 1] and tab.count(css(".toast")) == 0
  })
}

test "a reload while the notice shows doesn't put a saved airing in doubt"
    with scenarios, test_tabs {
  play(() => {
    (pat, sam, id) = empty_series(slots: 4)
    acme = sell(sam, id, "Acme", 3)
    (screen, presses, count): (Text, List<Text>, Int) = each(
      ("", ["Mark aired: Acme"], 1),
      ("/promises/{acme.id}", ["Log an airing", "In Game 1"], 1),
      ("", ["Mark the rest aired", "Mark as aired"], 3),
    )
    tab = pat.open_tab("/series/{id}{screen}")
    for press in presses { tab.click(press) }
    wait(3s)
    expect tab.is_visible("Undo") and aired(pat, id) == [count]

    is_undone = each(false, true)
    if is_undone { tab.click("Undo") }
    tab.reload()
    expect tab.browser_messages().is_empty() and tab.count(css("#notices")) == 0
    expect aired(pat, id) == [if is_undone { 0 } else { count }]
  })
}

// ## Any run of presses

type Way = tick | from_its_page | the_rest

// A press that's overtaken is refused, since someone else logs that mention first.
type Line = quick | slow | overtaken

// A slow press is answered during a long pause, and the next press is made before that otherwise.
data Press { way: Way, line: Line, is_pause_long: Bool }

// Does all but the last press, and returns that, with the notice that it should bring. This is none
// if the screen has nothing left to log in that way.
fn get_ready(tab: BrowserTab, way: Way, sponsor: Str) -> (Text, Text)? {
  if not tab.is_visible(css(".rundown")) { tab.click("Tonight") }
  expect becomes_true(5s, () => tab.is_visible(css(".rundown")))
  if not tab.is_visible("Mark aired: {sponsor}") { return none }
  match way {
    :tick => ("Mark aired: {sponsor}", "Logged a mention of {sponsor}.")
    :from_its_page => {
      tab.click(css(".rundown a", text: sponsor))
      expect becomes_true(5s, () => tab.is_visible(css(".history")))
      if tab.is_visible("Delivered") { return none }
      tab.click("Log an airing")
      (css("[role=menuitem]"), "Logged a mention of {sponsor}.")
    }
    :the_rest => {
      if tab.attribute("Mark the rest aired", "aria-busy") == "true" { return none }
      tab.click("Mark the rest aired")
      count = tab.texts(css("dialog h2"))[0].words().list()[1]
      ("Mark as aired", "Logged {count} mentions.")
    }
  }
}

// Waits, and meanwhile sees no notice but this one.
fn watch(tab: BrowserTab, notice: Str, tenths: Int) {
  for _ in 0..tenths {
    expect tab.count(css(".toast")) == tab.count(css(".toast"), showing: notice) <= 1
    wait(100ms)
  }
}

// Each press has a sponsor of its own, so that its notice can't be taken for another's.
fn run_presses(presses: [Press]) {
  play(() => {
    (pat, sam, id) = empty_series(slots: 4)
    set_slots(pat, id, 1, 30)
    for i in 0..presses.size { _ = sell(sam, id, "Sponsor {i}", 5) }
    tab = staff("quinn", :producer).open_tab("/series/{id}")
    var latest = "", must_be_saved = false, has_marked_the_rest = false
    for i, press in presses {
      (button, notice) = get_ready(tab, press.way, "Sponsor {i}") else continue
      if press.line is not :quick { tab.set_network(:late_request(1.5s), optional: true) }
      tab.click(button)
      if press.line is :overtaken and aired(pat, id)[i] < 5 { air(pat, id, "Sponsor {i}", 1) }
      watch(tab, notice, if press.is_pause_long { 20 } else { 6 })

      // Marking the rest can clash with a press that's on its way.
      has_marked_the_rest = has_marked_the_rest or press.way is :the_rest
      must_be_saved = press.line is not :overtaken and not has_marked_the_rest
      latest = notice
    }

    watch(tab, latest, 50)
    expect tab.is_visible("Undo") or not must_be_saved
    if not tab.is_visible("Undo") { return }

    // It takes back as many as the notice says, which are the last that this page logged.
    count = latest.words().list()[1].to_int() else 1
    tab.click("Undo")
    wait(5s)
    own_rows = pat.send(Server.airings.all(id)).filter(it => it.by == "quinn")
    expect own_rows.map(it => it.taken_back_by is not none)
      == List.filled_by(own_rows.size, i => i < count)
  })
}

test "Undo is only ever offered for the last press" (presses: [Press; 3])
    with scenarios, test_tabs {
  set_time_limit(5m)
  run_presses(presses)
}

test "a tick that's answered after the next press has no notice" with scenarios, test_tabs {
  slow_tick = Press { way: :tick, line: :slow, is_pause_long: false }
  run_presses([slow_tick, Press { ..slow_tick, line: each(Line.all) }])
}
