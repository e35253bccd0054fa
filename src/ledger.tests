import calls { Seen }
import test_tabs { BrowserTab, css }
import server/scenarios { wait }
import ./helpers {
  Museum, amend, backed, described, finalizing, invited, last_minutes, lines_on, losing,
  post_unchecked, race, recorded, relabel, remaining, score,
}
import ./main { play }
import ./specimens

with scenarios

test "a specimen's screen has a line for each approval, in the order of their finalizing"
    with test_tabs {
  play(() => {
    museum = Museum()
    _ = (backed(museum, 400, votes: 3), backed(museum, 150.5, votes: 2))
    museum.manager.send(finalizing([2]))
    wait(24h)
    invited("max", :manager).0.send(finalizing([1]))

    tab = museum.cy.open_tab("/specimens/{museum.dodo}")
    expect lines_on(tab) == [
      "1 | Approval Request 2 | Mar 1, 2027 | Collections manager | −150.5 mg | 849.5 mg",
      "2 | Approval Request 1 | Mar 2, 2027 | max | −400 mg | 449.5 mg",
    ]

    tab.visit("/specimens/{recorded(museum.manager, "Auk", 8)}")
    expect tab.is_visible("Nothing has been deducted from this specimen.")
  })
}

test "a loss is deducted at once, up to all that remains" with test_tabs {
  play(() => {
    museum = Museum()
    Museum { manager, ann, dodo, .. } = museum
    manager.send(losing(museum, 600, "Cut in 1950"))
    expect last_minutes(ann, 1) == [
      "Collections manager recorded a loss of 600 mg, leaving 400 mg of Dodo (NH Dodo): Cut in 1950",
    ]

    expect manager.send(losing(museum, 400.01)) fails e
      and e.message == "That's more than the 400 mg that remains."
    expect ann.send(losing(museum, 1)) fails e and e.kind is :forbidden
    for (amount, reason) in [("0", "Dropped."), ("1", " ")] {
      fields: [(Str, Str)] = [("amount", amount), ("reason", reason)]
      expect post_unchecked(museum, "ledger/record_loss", fields) == 400
    }

    expect amend(manager, dodo, it => { it.original = 2_000 }) fails e
      and e.message == "Its ledger has a line, so the original amount is fixed."
    expect manager.send(Server.specimens.delete(dodo, Seen.of(described("Dodo", 1_000)))) fails e
      and e.message == "This specimen's ledger has a line, so it stays in the register."
    expect remaining(museum) == 400 and score(museum, backed(museum, 10, votes: 0)) == (3, 0)

    expect post_unchecked(museum, "ledger/record_loss", [("amount", "400"), ("reason", "Fire.")])
      == 200
    expect lines_on(ann.open_tab("/specimens/{dodo}")) == [
      "1 | Loss Cut in 1950 | Mar 1, 2027 | Collections manager | −600 mg | 400 mg",
      "2 | Loss Fire. | Mar 1, 2027 | Collections manager | −400 mg | 0 mg",
    ]
  })
}

test "a loss reserves a specimen's former numbers" {
  play(() => {
    museum = Museum()
    museum.manager.send(losing(museum, 0.01))
    relabel(museum.manager, museum.dodo, "Raphus", "D 9")
    expect recorded(museum.manager, "Dodo", 5) fails e
      and e.message == "That's a former number of “Raphus”."
  })
}

test "a loss raises the bar on waiting requests, whose votes still count" {
  play(() => {
    museum = Museum()
    for amount in [Amount(10), 400, 900] { _ = backed(museum, amount, votes: 2) }
    museum.manager.send(losing(museum, 100.01))
    expect [1, 2, 3].map(number => score(museum, number)) == [(2, 2), (3, 2), (none, 2)]
    expect last_minutes(museum.ann, 2) == [
      "Collections manager recorded a loss of 100.01 mg, so request 2 now needs every curator",
      "Collections manager recorded a loss of 100.01 mg, so request 3 now asks for more than remains",
    ]
  })
}

test "of a finalizing and a loss that don't both fit, exactly one goes through" {
  play(() => {
    (museum, (max, _)) = (Museum(), invited("max", :manager))
    approving = museum.manager.new_call(finalizing([backed(museum, 600, votes: 3)]))
    statuses = race(approving, max.new_call(losing(museum, 500)))
    expect statuses.sorted() == [200, 400]
    expect remaining(museum) == if statuses[0] == 200 { 400 } else { 500 }
  })
}

// Fills in the form on the dodo's screen, which then asks.
fn begin_loss(museum: Museum, amount: Str) -> BrowserTab {
  tab = museum.manager.open_tab("/specimens/{museum.dodo}")
  tab.click("Record a loss")
  tab.type("Lost (mg)", amount)
  tab.type("Reason", "Dropped.")
  tab.click("Record")
  tab
}

test "a manager is warned before a loss, and no screen blames an approval for it" with test_tabs {
  play(() => {
    museum = Museum()
    _ = backed(museum, 400, votes: 2)
    tab = begin_loss(museum, "200")
    expect tab.is_visible(
      "This leaves 800 mg, 80% of the original. Request 1 will then need every curator. It can't be undone."
    )

    museum.manager.send(losing(museum, 500))
    tab.click("Record and deduct")
    expect remaining(museum) == 500
      and tab.is_visible(
        "Nothing is recorded yet, since something changed while you were deciding. This leaves 300 mg, 30% of the original. Request 1 will then ask for more than remains. It can't be undone."
      )

    tab.set_network(each(:ok, :lost_reply(2), :repeat(5s)))
    tab.click("Record and deduct")
    wait(45s)
    expect remaining(museum) == 300 and tab.count(css("dialog")) == 0

    tab.visit("/requests/1")
    expect tab.texts(css(".alert, .key li")) == [
      "Material has been deducted while this request waited, as its history shows. There's no longer enough left for it.",
      "Would remain",
      "This request",
      "Already deducted",
    ]
  })
}

test "a loss that's too large, or that the manager thinks better of, isn't recorded"
    with test_tabs {
  play(() => {
    museum = Museum()
    tab = begin_loss(museum, "1,000.01")
    expect tab.texts(css(".field-error")) == ["That would deduct more than remains."]

    tab.type("Lost (mg)", "1,000")
    tab.click("Record")
    tab.press("escape")
    expect remaining(museum) == 1_000 and tab.value("Reason") == "Dropped."

    tab.click("Record")
    tab.click("Record and deduct")
    expect remaining(museum) == 0
    expect not tab.is_visible("Delete") and not tab.is_visible("Record a loss")
  })
}

test "a loss that no longer fits once it's agreed to is left for the server to refuse"
    with test_tabs {
  play(() => {
    museum = Museum()
    tab = begin_loss(museum, "600")
    museum.manager.send(losing(museum, 500))
    tab.click("Record and deduct")
    expect tab.texts(css(".field-error")) == ["That's more than the 500 mg that remains."]
    expect remaining(museum) == 500
  })
}
