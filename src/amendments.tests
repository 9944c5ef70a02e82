import calls { Seen }
import tasks
import server/scenarios
import ./airings { air, entry_of }
import ./main { play }
import ./people { staff }
import ./promises { sold_series, standings }

const acme_wording = Wording { sponsor: "Acme", script: "Brought to you by Acme." }

test "a cut makes room for newer promises, but can't add mentions or remove aired ones"
    with scenarios {
  play(() => {
    (pat, sam, id) = sold_series()
    air(pat, id, "Acme", 1)
    acme = entry_of(sam, id, "Acme").id
    expect sam.send(Server.amendments.cut(id, acme, each(4, 5))) fails e
      and e.message.contains("make a new promise")
    expect sam.send(Server.amendments.cut(id, acme, 0)) fails e
      and e.message == "It can't go below what has aired, which is 1."
    staff("sue", :sales).send(Server.amendments.cut(id, acme, 1))
    expect standings(sam, id) == "settled safe safe at_risk at_risk"
  })
}

test "when a withdrawal races an airing, just one of them happens" with scenarios {
  play(() => {
    (pat, sam, id) = sold_series()
    acme = entry_of(sam, id, "Acme")
    _ = simulate(only: [], () => tasks.map_index(2, i => {
      if i == 0 {
        pat.post_call(Server.airings.log(Seen.of(acme.ticket), 1))
      } else {
        sam.post_call(Server.amendments.cut(id, acme.id, 0))
      }
    }))

    now = entry_of(sam, id, "Acme")
    expect (now.promised, now.aired, now.owed) is (4, 1, 3) | (0, 0, 0)
  })
}

test "once a mention is logged, the script can change but the sponsor can't" with scenarios {
  play(() => {
    (pat, sam, id) = sold_series()
    air(pat, id, "Acme", 1)
    acme = entry_of(sam, id, "Acme").id
    renaming = Edit.of(acme_wording, Wording { ..acme_wording, sponsor: "Apex" })
    expect sam.send(Server.amendments.reword(id, acme, renaming)) fails e
      and e.message.contains("sponsor can't change")

    rewriting = Edit.of(acme_wording, Wording { ..acme_wording, script: "Acme!" })
    _ = sam.send(Server.amendments.reword(id, acme, rewriting))
    from_old_screen = Edit.of(acme_wording, Wording { ..acme_wording, script: "Stale" })
    expect sam.send(Server.amendments.reword(id, acme, from_old_screen)) fails _
    expect entry_of(sam, id, "Acme").script == "Acme!"
  })
}

test "a producer can't change a promise" with scenarios {
  play(() => {
    (pat, _, id) = sold_series()
    acme = entry_of(pat, id, "Acme").id
    expect pat.send(Server.amendments.cut(id, acme, 0)) fails e and e.kind is :forbidden
    expect pat.send(Server.amendments.reword(id, acme, Edit.of(acme_wording, acme_wording))) fails e
      and e.kind is :forbidden
  })
}
