import test_tabs { css }
import server/scenarios { kill, start }
import ./helpers {
  Museum, backed, confirming, cutting, declining, entered, finalizing, give_role, invited,
  last_minutes, lines_on, losing, race, remaining, returned, score, vote, weight, with_sample,
}
import ./main { play }
import ./requests

with scenarios

test "a line's returns can't total more than it took, unless some were rejected or withdrawn" {
  play(() => {
    museum = Museum()
    Museum { manager, bo, .. } = museum
    for amount in [Amount(200), 50] { manager.send(losing(museum, amount)) }
    expect returned(museum, 120, against: 1) == 1 and returned(museum, 50, against: 2) == 2
    expect returned(museum, 80.01, against: 1) fails e
      and e.message == "Only 80 mg of that can still be returned."
    for place in [0, 3] {
      expect returned(museum, 1, against: place) fails e and e.kind is :invalid
    }

    (person, call, deed) = each(
      (bo, Server.returns.reject(1, "No."), "bo rejected"),
      (manager, Server.returns.withdraw(1, "No."), "Collections manager withdrew"),
    )

    person.send(call)
    expect returned(museum, 200, against: 1) == 3 and remaining(museum) == 750
    expect last_minutes(bo, 2) == [
      "{deed} return 1, of 120 mg to Dodo (NH Dodo), against line 1 of its ledger: No.",
      "Collections manager entered return 3, of 200 mg to Dodo (NH Dodo), against line 1 of its ledger: Found.",
    ]
  })
}

test "a waiting return doesn't stop a request that it would make fit from being declined" {
  play(() => {
    museum = Museum()
    number = backed(museum, 900, votes: 3)
    museum.manager.send(losing(museum, 200))
    _ = returned(museum, 200, against: 1)
    museum.manager.send(declining(number))
    expect last_minutes(museum.ann, 1) == ["Collections manager declined request 1"]
  })
}

test "only a curator rejects a return, only a manager withdraws one, and the first answer is final" {
  play(() => {
    (museum, (olive, _)) = (Museum(), invited("olive"))
    Museum { manager, ann, .. } = museum
    manager.send(losing(museum, 200))
    number = returned(museum, 120, against: 1)
    (rejection, withdrawal) =
      (Server.returns.reject(number, "No."), Server.returns.withdraw(number, "No."))
    for (person, call) in [(manager, rejection), (olive, rejection), (ann, withdrawal)] {
      expect person.send(call) fails e and e.kind is :forbidden
    }

    ann.send(rejection)
    for (person, call) in [(ann, rejection), (manager, withdrawal)] {
      expect person.send(call) fails e and e.message == "Return 1 has already been rejected."
    }
  })
}

test "a return is confirmed once, by a curator who didn't enter it" with test_tabs {
  play(() => {
    (museum, (dee, _), (olive, _)) = (Museum(), invited("dee", :manager), invited("olive"))
    Museum { manager, ann, bo, dodo, .. } = museum
    manager.send(losing(museum, 500))
    call = confirming(dee.send(Server.returns.enter(dodo, 1, 450, "It was 50 mg.")))
    give_role(manager, "dee", :curator)
    expect dee.send(call) fails e and e.message.starts_with("You entered this return")
    for other in [manager, olive] { expect other.send(call) fails e and e.kind is :forbidden }
    expect remaining(museum) == 500

    statuses = race(ann.new_call(call), bo.new_call(call))
    expect statuses.sorted() == [200, 400] and remaining(museum) == 950
    kill()
    start([])
    winner = if statuses[0] == 200 { "ann" } else { "bo" }
    expect remaining(museum) == 950
      and lines_on(olive.open_tab("/specimens/{dodo}")) == [
        "1 | Loss Dropped. | Mar 1, 2027 | Collections manager | −500 mg | 500 mg",
        "2 | Return Against line 1 It was 50 mg. | Mar 1, 2027 | {winner} | +450 mg | 950 mg",
      ]
  })
}

test "a request that fits again starts its vote afresh" {
  play(() => {
    museum = Museum()
    Museum { manager, ann, .. } = museum
    manager.send(finalizing([backed(museum, 300, votes: 2)]))
    number = backed(museum, 700, votes: 3)
    manager.send(losing(museum, 0.01))
    expect manager.send(finalizing([number])) fails e and e.message.contains("only 699.99 mg left")

    ann.send(confirming(returned(museum, 0.01, against: 2), eased: [number]))
    expect score(museum, number) == (3, 0)
    expect ann.send(Server.minutes.of_request(number, none)).minutes[0].deed
      == "confirmed return 1, so request 2 now fits again, which sets aside any votes on it"
    expect manager.send(finalizing([number], revision: 2)) fails e
      and e.message.ends_with("and has 0.")
  })
}

test "a return isn't confirmed if it would set aside other votes than its curator was told" {
  play(() => {
    museum = Museum()
    museum.manager.send(losing(museum, 400))
    told = museum.ann.send(Server.returns.to_confirm(returned(museum, 400, against: 1)))
    _ = backed(museum, 200, votes: 2)
    expect museum.ann.send(Server.returns.confirm(Seen.of(told))) fails e
      and e.code == "changed_elsewhere"
    expect remaining(museum) == 600 and score(museum, 1) == (3, 2)
  })
}

test "a bar that a return has lowered is marked as raised if it rises again" {
  play(() => {
    museum = Museum()
    museum.manager.send(losing(museum, 400))
    number = backed(museum, 200, votes: 0)
    museum.ann.send(confirming(returned(museum, 400, against: 1), eased: [number]))
    expect not museum.ann.send(Server.requests.one(number)).is_bar_raised
    museum.manager.send(losing(museum, 350))
    expect museum.ann.send(Server.requests.one(number)).is_bar_raised
  })
}

test "a curator is told which votes a shortfall's return sets aside, and the others stand"
    with test_tabs {
  play(() => {
    museum = with_sample(400)
    Museum { manager, ann, cy, .. } = museum
    for amount in [Amount(200), 50] { vote(cy, backed(museum, amount, votes: 2), :oppose) }
    manager.send(cutting(1, 300))
    expect remaining(museum) == 600 and weight(museum) == "700 mg" and score(museum, 2) == (3, 2)

    tab = ann.open_tab("/")
    expect tab.texts(css(".returns .titled > *, .returns p")) == [
      "100 mg back to Dodo",
      "Return 1, against request 1 · entered by Collections manager on Mar 1, 2027",
      "The saw.",
    ]

    tab.click("Confirm return 1")
    expect tab.is_visible(
      "This adds 100 mg to what remains of Dodo. It lowers the bar on request 2, where the votes are set aside and the committee is asked again. It can't be undone."
    )

    tab.click("Confirm and add")
    expect remaining(museum) == 700 and weight(museum) == "700 mg"
    expect score(museum, 2) == (2, 0) and score(museum, 3) == (2, 2)
    for call in [finalizing([2]), finalizing([2], revision: 2)] {
      expect manager.send(call) fails e and e.kind is :invalid
    }

    expect tab.texts(css("section[aria-label] > h2, .request a, .returns a"))
      == ["Needs your vote", "200 mg of Dodo", "Waiting", "50 mg of Dodo"]
    tab.visit("/requests/2")
    expect tab.texts(css(".timeline p"))[0]
      == "ann confirmed return 1, so request 2 now needs only a majority, which sets aside any votes on it."
  })
}

test "a request's screen has its returns, and what they leave taken" with test_tabs {
  play(() => {
    museum = with_sample(200)
    Museum { manager, ann, bo, cy, dodo } = museum
    office = manager.open_tab("/requests/1")
    expect not office.is_visible("Enter a return")
    expect returned(museum, 1, against: 1) fails e and e.message.ends_with("that's been cut.")

    manager.send(cutting(1, 200, ""))
    office.reload()
    for amount in ["120", "80.01", "80"] {
      if not office.is_visible("Returned (mg)") { office.click("Enter a return") }
      office.type("Returned (mg)", amount)
      office.type("Reason", "Unused.")
      office.click("Put it to the curators")
      expect office.is_visible("Only 80 mg of that can still be returned.") == (amount == "80.01")
    }

    tab = bo.open_tab("/requests/1")
    tab.click("Reject return 1")
    tab.type("Reason", "It's contaminated.")
    tab.click("Reject the return")
    expect cy.send(confirming(1)) fails e and e.message == "Return 1 has already been rejected."
    ann.send(confirming(2))
    tab.reload()
    expect tab.texts(css(".sample strong, .returns a, .returns p, .returns .muted")) == [
      "120 mg is taken",
      "120 mg back to Dodo", "Unused.", "Rejected by bo on Mar 1, 2027", "It's contaminated.",
      "80 mg back to Dodo", "Unused.", "Confirmed by ann on Mar 1, 2027",
    ]

    tab.visit("/specimens/{dodo}")
    expect lines_on(tab) == [
      "1 | Approval Request 1 | Mar 1, 2027 | Collections manager | −200 mg | 800 mg",
      "2 | Return Request 1 Unused. | Mar 1, 2027 | ann | +80 mg | 880 mg",
    ]

    expect returned(museum, 120, against: 1) == 3
  })
}

test "a manager enters a return from the ledger, and each person gets just their own buttons"
    with test_tabs {
  play(() => {
    (museum, (dee, _), (olive, _)) = (Museum(), invited("dee", :manager), invited("olive"))
    for amount in [Amount(5), 500] { museum.manager.send(losing(museum, amount)) }
    tab = dee.open_tab("/specimens/{museum.dodo}")
    tab.click("Enter a return against line 2")
    tab.type("Returned (mg)", "500")
    tab.type("Reason", "The wrong specimen.")
    tab.click("Put it to the curators")
    expect weight(museum) == "995 mg" and not tab.is_visible("Enter a return against line 2")

    give_role(museum.manager, "dee", :curator)
    buttons = [museum.manager, museum.ann, dee, olive].map(
      it => it.open_tab("/").texts(css(".returns button")).join(", ")
    )
    expect buttons == ["Withdraw", "Confirm, Reject", "Reject", ""]

    office = museum.manager.open_tab("/specimens/{museum.dodo}")
    office.click("Withdraw return 1")
    office.type("Reason", "It was right.")
    office.click("Withdraw the return")
    expect weight(museum) == "495 mg" and office.count(css(".returns")) == 0
  })
}

test "the form for a weighing names the waiting returns, and a return's question its requests"
    with test_tabs {
  play(() => {
    museum = Museum()
    Museum { manager, ann, dodo, .. } = museum
    manager.send(losing(museum, 400))
    for amount in [Amount(200), 250] { _ = entered(manager, dodo, amount) }
    for amount in [Amount(10), 390] { _ = returned(museum, amount, against: 1) }
    office = manager.open_tab("/specimens/{dodo}")
    office.click("Record a weighing")
    expect office.texts(css("dialog .alert"))
      == ["A low reading can't be saved while returns 1 and 2 are waiting. Settle them first."]

    tab = ann.open_tab("/specimens/{dodo}")
    tab.click("Confirm return 2")
    expect tab.is_visible(
      "This adds 390 mg to what remains of Dodo. It lowers the bar on requests 1 and 2, where the votes are set aside and the committee is asked again. It can't be undone."
    )

    tab.click("Cancel")
    tab.click("Confirm return 1")
    expect tab.is_visible(
      "This adds 10 mg to what remains of Dodo. No votes are set aside. It can't be undone."
    )

    // The page lists requests as its reader's language does, which here adds a comma.
    tab.click("Cancel")
    _ = entered(manager, dodo, 300)
    tab.click("Confirm return 2")
    expect tab.has_text(css("dialog"), "It lowers the bar on requests 1, 2, and 3, where")
    expect remaining(museum) == 600
  })
}
