import test_tabs { open_tab }
import server/scenarios { anonymous }
import ./helpers { sign_in_by_form, signed_in, staff }
import ./main { play }
import ./people
import ./series

test "signing in takes the right password, which its owner can change" with scenarios, test_tabs {
  play(() => {
    (_, tab) = (staff("ann", :sales), open_tab("/"))
    sign_in_by_form(tab, "ann", "a-wrong-one")
    expect tab.is_visible("Those details don't match an account.")
    sign_in_by_form(tab, "ann", "a-password")
    tab.visit("/account")
    tab.type("Current password", "a-password")
    tab.type("New password", "another-password")
    tab.click("Change password")
    expect tab.is_visible("Your password has been changed.")
  })
}

test "a stranger sees nothing, and can't give themselves an account" with scenarios {
  play(() => {
    expect anonymous().send(Server.series.list()) fails e and e.kind is :signed_out
    inviting = Server.people.invite("Mal", "mal@example.com", :producer)
    expect anonymous().send(inviting) fails e and e.kind is :signed_out
  })
}

test "the first producer gives themselves their own name" with scenarios, test_tabs {
  play(() => {
    tab = signed_in("pat").open_tab("/account")
    tab.type("Your name", "Pat Okafor")
    tab.click("Change name")
    expect tab.has_text("Your menu", "Pat Okafor")
  })
}
