import calls { Edit }
import test_tabs { css, open_tab }
import server/access_test { Customer }
import server/scenarios { anonymous }
import server/two_worlds
import ./account
import ./helpers { entered, invited, proposed, recorded, signed_in, vote, ways_to_decide }
import ./ledger
import ./main { play }
import ./people
import ./requests
import ./returns
import ./samples

with scenarios

// Everyone at the museum reads the same records, so what this tests is their roles. It finds each
// export by itself, so one that's added later has to be refused too, or else listed below.
test "each role is refused every call that isn't theirs" {
  set_time_limit(5m)
  access_test.run(play, set_up_users, [:shared("/*")])
}

const for_everyone = """
  /_calls/session /_calls/sign_out /_calls/account/* /_calls/reset/*
  /_calls/specimens/list /_calls/specimens/one /_calls/requests/docket /_calls/requests/one
  /_calls/votes/roll_call /_calls/archive/list /_calls/minutes/latest /_calls/minutes/of_request
  /_calls/ledger/of_specimen /_calls/samples/of_request
  """

const for_curators = """
  /_calls/votes/cast /_calls/returns/to_confirm /_calls/returns/confirm /_calls/returns/reject
  """

// This is called twice on each server, with different names.
fn set_up_users(name: Str) -> Customer {
  manager = signed_in("manager")
  ((curator, _), (observer, _)) = (invited(name, :curator), invited("observer-{name}"))
  (leaver, leaver_id) = invited("left-{name}", :manager)
  manager.send(Server.people.set_disabled(leaver_id, true))
  (signed_out, _) = invited("old-{name}")
  expect signed_out.post("/_calls/sign_out", "").status() == 204

  _ = recorded(manager, "Spare {name}", 100)
  vote(curator, entered(manager, recorded(manager, name, 100), 10), :approve)
  broken = recorded(manager, "Broken {name}", 100)
  manager.send(Server.ledger.record_loss(broken, 50, "Dropped."))
  _ = manager.send(Server.returns.enter(broken, 1, 10, "Found."))
  mistake = manager.send(Server.returns.enter(broken, 1, 5, "Found."))
  manager.send(Server.returns.withdraw(mistake, "It was dust."))

  Customer {
    people: [copy manager, copy curator, copy observer],
    refused: [
      (manager, for_curators),
      (observer, "/_calls/* except {for_everyone}"),
      (curator, "/_calls/* except {for_everyone} {for_curators}"),
      (
        leaver,
        "/_calls/* except /_calls/session /_calls/sign_out /_calls/account/sign_in /_calls/reset/*",
      ),
      (signed_out, "/_calls/account/me"),
    ],
  }
}

// This plays a scene twice, changing only a secret, and fails if any route then sends an outsider
// something different.
test "only a manager can tell what someone's email address is" {
  set_time_limit(5m)
  two_worlds.run(play, worlds => {
    (manager, (bo, _)) = (signed_in("manager"), invited("bo", :curator))
    _ = worlds.secretly_either(
      owner: manager,
      outsiders: [bo, anonymous()],
      () => manager.post_call(Server.people.invite("Ann", "ann@example.com", :curator)),
      () => manager.post_call(Server.people.invite("Ann", "amy@example.com", :curator)),
    )

    // The test can't make up these calls by itself.
    for outsider in [bo, anonymous()] {
      for call in ways_to_decide(1) { _ = outsider.post_call(call) }
      _ = outsider.post_call(Server.requests.revise(1, Edit.of(proposed(1), proposed(2))))
      _ = outsider.post_call(Server.returns.enter("dodo", 1, 1, "Found."))
      _ = outsider.post_call(Server.samples.record_cut(1, 1, "The saw."))
      _ = outsider.post_call(Server.account.rename(Edit.of("bo", "ann@example.com")))
    }
  })
}

test "a visitor is asked to sign in, and a curator is turned away from a manager's screens"
    with test_tabs {
  play(() => {
    manager = signed_in("manager")
    dodo = recorded(manager, "Dodo", 100)
    visitor = open_tab("/requests/{entered(manager, dodo, 10)}")
    expect visitor.has_text(css("main"), "Sign in") and not visitor.received_text().contains("Dodo")

    tab = invited("ann", :curator).0.open_tab("/")
    for path in [Text("/people"), "/new-request", "/specimens/{dodo}/finalize"] {
      tab.visit(path)
      expect tab.texts(css("main h1")) == ["You don't have permission to do that."]
    }
  })
}
