import tasks
import test_tabs
import server/scenarios { anonymous, checkpoint }
import ./account
import ./helpers { id_of, mailed_code, producer, signed_in, staff }
import ./main { play }
import ./people
import ./reset

test "a producer invites another, moves them to sales, and disables them"
    with scenarios, test_tabs {
  play(() => {
    (office, since) = (producer().open_tab("/people"), checkpoint())
    office.click("Invite someone")
    office.type("Their name", "ann")
    office.type("Their email", "ann@example.com")
    office.type("Their role", "producer")
    office.click("Send invitation")
    anonymous().send(Server.reset.set_password(mailed_code("ann", since), "a-password"))

    ann = signed_in("ann")
    expect ann.send(Server.people.list()).size == 2
    office.click("Change ann@example.com")
    office.click("Change role to Sales")
    expect ann.send(Server.people.list()) fails e and e.kind is :forbidden
    office.click("Change ann@example.com")
    office.click("Disable")
    expect ann.send(Server.people.list()) fails e and e.kind is :signed_out
  })
}

test "nobody else can invite someone, or make themselves a producer" with scenarios {
  play(() => {
    ann = staff("ann", each(:sales, :announcer))
    inviting = Server.people.invite("cy", "cy@example.com", :announcer)
    expect ann.send(inviting) fails e and e.kind is :forbidden
    promoting = Server.people.set_role(id_of("ann"), :producer)
    expect ann.send(promoting) fails e and e.kind is :forbidden
  })
}

test "a producer can disable another, even the first, but not themselves" with scenarios {
  play(() => {
    (ann, first) = (staff("ann", :producer), producer())
    (ann_id, first_id) = (id_of("ann"), id_of("pat"))
    ann.send(Server.people.set_disabled(first_id, true))
    expect first.send(Server.people.list()) fails e and e.kind is :signed_out
    expect ann.send(Server.people.set_disabled(ann_id, true)) fails e and e.kind is :forbidden
  })
}

test "when two producers demote each other at once, one of them is left" with scenarios {
  play(() => {
    (producers, others) = ([staff("ann", :producer), producer()], [id_of("pat"), id_of("ann")])
    _ = simulate(only: [], () => tasks.map_index(2, i => {
      producers[i].post_call(Server.people.set_role(others[i], :sales))
    }))

    expect producers.count(it => it.send(Server.account.me()).role is :producer) == 1
  })
}

test "withdrawing an invitation ends its link, but can't remove someone who has accepted"
    with scenarios {
  play(() => {
    (pat, since) = (producer(), checkpoint())
    pat.send(Server.people.invite("ann", "ann@example.com", :producer))
    code = mailed_code("ann", since)
    pat.send(Server.people.withdraw(id_of("ann")))
    expect anonymous().send(Server.reset.set_password(code, "a-password")) fails e
      and e.code == "bad-link"

    ann = staff("ann", :announcer)
    expect pat.send(Server.people.withdraw(id_of("ann"))) fails e and e.code == "in_use"
    me = ann.send(Server.account.me())
    expect me.name == "ann" and me.role is :announcer
  })
}
