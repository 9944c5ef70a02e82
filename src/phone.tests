// On a phone, the tabs are at the bottom of the window, and so are the notices.
import test_tabs { BrowserTab, css }
import server/scenarios { TestClient, wait }
import ./limits { series_with }
import ./main { play }
import ./promises { sell }
import ./rest_aired { aired }

test "after a tick, going for Booth opens the booth and takes nothing back"
    with scenarios, test_tabs {
  play(() => {
    (pat, sam, id) = series_with(none)
    for sponsor in ["Acme", "Bolt"] { _ = sell(sam, id, sponsor, 2) }
    tab = pat.open_tab("/series/{id}")
    tab.resize(390, 800)
    tab.tap("Mark aired: Bolt")
    (notice, tabs) = (tab.bounding_box(css(".toast")), tab.bounding_boxes(css("nav a")))
    expect tabs.size == 6 and not tabs.any(it => it.overlaps(notice))

    tab.tap("Booth")
    expect tab.address() == "/series/{id}/booth" and aired(pat, id) == [0, 1]
  })
}
