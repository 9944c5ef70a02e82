// On a phone, the tabs are at the bottom of the window, and so are the notices.
import test_tabs { BrowserTab, css }
import server/scenarios { wait }
import ./helpers { air, aired, empty_series, sell, set_slots }
import ./main { play }

test "after a tick, going for Booth opens the booth and takes nothing back"
    with scenarios, test_tabs {
  play(() => {
    (pat, sam, id) = empty_series(slots: 4)
    for sponsor in ["Acme", "Bolt"] { _ = sell(sam, id, sponsor, 2) }
    tab = pat.open_tab("/series/{id}")
    tab.resize(390, 800)
    tab.tap("Mark aired: Bolt")
    (notice, tabs) = (tab.bounding_box(css(".toast")), tab.bounding_boxes(css("nav a")))
    expect tabs.size == 6 and not tabs.any(it => it.overlaps(notice))

    tab.tap("Booth")
    expect tab.address() == "/series/{id}/booth" and aired(pat, id) == [0, 1]
  })
}

type Notice = logged | refused | waiting | several_sales

// Opens Tonight, and brings up the notice. It names a sponsor with the longest name if it can.
fn showing(notice: Notice, width: Int, height: Int) -> BrowserTab {
  (pat, sam, id) = empty_series(slots: 4)
  long_name = "Waterworks ".repeat(5) + "World"
  set_slots(pat, id, 1, 12)
  for sponsor in ["Acme", "Bolt", "Cola", "Dune", long_name, long_name] {
    _ = sell(sam, id, sponsor, 2)
  }

  tab = (if notice is :several_sales { sam } else { pat }).open_tab("/series/{id}")
  tab.resize(width, height)
  match notice {
    :logged => tab.click("Mark aired: {long_name} (no. 6)")
    :refused => {
      tab.set_network(:late_request(1s))
      tab.click("Mark aired: Acme")
      air(pat, id, "Acme", 1)
      wait(2s)
    }
    :waiting => {
      tab.set_network(:offline)
      tab.click("Mark aired: Acme")
      wait(5s)
    }
    :several_sales => for _ in 0..2 {
      tab.click("New promise")
      tab.type("Sponsor", long_name)
      tab.type("Mentions promised", "999")
      tab.click("Make promise")
      wait(1s)
    }
  }

  tab
}

// The tabs move to the top between the last two widths.
test "no notice covers a tab, and the page scrolls clear of it" with scenarios, test_tabs {
  set_time_limit(5m)
  (notice, (width, height)) =
    (each(Notice.all), each((320, 640), (390, 800), (768, 1024), (769, 1024)))
  play(() => {
    tab = showing(notice, width, height)
    tab.scroll_by(css("main h1"), 0.0, 9999.0)
    notices = tab.bounding_boxes(css(".toast, #notices"))
    for link in tab.bounding_boxes(css("nav a")) { expect not notices.any(it => it.overlaps(link)) }

    if width <= 768 {
      parts = tab.bounding_boxes(css("main > *"))
      expect parts.all(part => notices.all(it => part.y + part.height <= it.y))
    }
  })
}
