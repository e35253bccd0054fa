import test_tabs { css }
import server/scenarios
import ./helpers {
  Museum, backed, confirming, cutting, invited, last_minutes, lines_on, race, remaining, returned,
  score, weight, with_sample, withdrawing,
}
import ./main { play }

with scenarios

test "an excess is deducted at once, unless it's more than remains" with test_tabs {
  play(() => {
    museum = with_sample(100)
    Museum { manager, ann, dodo, .. } = museum
    expect remaining(museum) == 900 and weight(museum) == "1,000 mg"
    _ = backed(museum, 400, votes: 2)
    expect manager.send(cutting(1, 1_000.01)) fails e
      and e.message == "That's 900.01 mg beyond the approval, and only 900 mg remains."

    manager.send(cutting(1, 130))
    expect remaining(museum) == 870 and weight(museum) == "870 mg" and score(museum, 2) == (3, 2)
    expect last_minutes(ann, 2) == [
      "Collections manager recorded a cut of 130 mg for request 1, which is 30 mg beyond the approval: The saw.",
      "Collections manager recorded an excess of 30 mg on request 1, so request 2 now needs every curator",
    ]

    expect lines_on(ann.open_tab("/specimens/{dodo}"))[1]
      == "2 | Beyond the approval Request 1 The saw. | Mar 1, 2027 | Collections manager | −30 mg | 870 mg"
    expect manager.send(cutting(1, 100)) fails e
      and e.message == "Request 1's cut has already been recorded."

    // The excess comes back with its sample, and not by itself.
    expect returned(museum, 1, against: 2) fails e and e.kind is :invalid
    expect returned(museum, 130.01, against: 1) fails e and e.message.starts_with("Only 130 mg")
    ann.send(confirming(returned(museum, 130, against: 1), eased: [2]))
    expect remaining(museum) == 1_000
  })
}

test "only a manager records a cut, for an approved request, and says why it differs" {
  play(() => {
    museum = with_sample(100)
    Museum { manager, ann, .. } = museum
    _ = (backed(museum, 10, votes: 3), backed(museum, 10, votes: 3))
    manager.send(withdrawing(3))
    for number in 2..=3 {
      expect manager.send(cutting(number, 10)) fails e and e.message.ends_with("been approved.")
    }

    expect ann.send(cutting(1, 100)) fails e and e.kind is :forbidden
    for amount in [Mass(99.99), 100.01] {
      expect manager.send(cutting(1, amount, " ")) fails e and e.message.starts_with("Say why")
    }

    manager.send(cutting(1, 100, ""))
    expect last_minutes(ann, 1)
      == ["Collections manager recorded a cut of 100 mg for request 1, exactly as approved"]
    expect remaining(museum) == 900
  })
}

test "a shortfall, even of everything, waits as a return that its manager entered" {
  play(() => {
    museum = with_sample(100)
    invited("max", :manager).0.send(cutting(1, 0))
    expect remaining(museum) == 900
      and last_minutes(museum.ann, 2) == [
        "max recorded a cut of 0 mg for request 1, which is 100 mg short of the approval: The saw.",
        "max entered return 1, of 100 mg to Dodo (NH Dodo), against request 1: The saw.",
      ]

    expect returned(museum, 0.01, against: 1) fails e and e.message.starts_with("Only 0 mg")
    museum.ann.send(confirming(1))
    expect remaining(museum) == 1_000
  })
}

test "of two managers who record one cut at the same moment, only one does" {
  play(() => {
    (museum, (max, _)) = (with_sample(100), invited("max", :manager))
    statuses = race(museum.manager.new_call(cutting(1, 130)), max.new_call(cutting(1, 150)))
    expect statuses.sorted() == [200, 400]
    expect remaining(museum) == if statuses[0] == 200 { 870 } else { 850 }
  })
}

test "a manager finds a sample that awaits its cut, and is warned before an excess" with test_tabs {
  play(() => {
    museum = with_sample(100)
    _ = backed(museum, 400, votes: 2)
    watching = museum.ann.open_tab("/requests/1")
    expect watching.texts(css(".sample p, .sample button"))
      == ["The sample has been deducted, and awaits its cut."]

    tab = museum.manager.open_tab("/")
    expect tab.texts(css(".uncut .titled > *")) == ["100 mg of Dodo", "No. 1 · Dr. Reyes"]
    tab.click("100 mg of Dodo")
    tab.click("Record the cut")
    tab.type("Came off (mg)", "130")
    tab.click("Record")
    expect tab.texts(css(".field-error")) == ["Say why it isn't the 100 mg that was approved."]

    tab.type("Reason, if it differs", "The saw.")
    tab.click("Record")
    expect remaining(museum) == 900
      and tab.is_visible(
        "This leaves 870 mg, 87% of the original. Request 2 will then need every curator. It can't be undone."
      )

    tab.click("Record and deduct")
    expect tab.texts(css(".sample p, .sample small")) == [
      "130 mg came off, which is 30 mg beyond the approval.",
      "The saw.",
      "Recorded by Collections manager on Mar 1, 2027",
      "130 mg is taken, counting any excess and confirmed returns.",
    ]

    expect not tab.is_visible("Record the cut") and tab.count(css("dialog")) == 0
    expect museum.ann.get("/decisions.csv").body.lines()[1].ends_with(",100.00,2,3,900.00,130.00")
    for path in ["/", "/requests/2"] {
      tab.visit(path)
      expect tab.count(css(".uncut, .sample")) == 0
    }
  })
}

test "an excess that's more than remains is refused in the form, with no question" with test_tabs {
  play(() => {
    museum = with_sample(100)
    earlier = last_minutes(museum.ann, 1)
    tab = museum.manager.open_tab("/requests/1")
    tab.click("Record the cut")
    tab.type("Came off (mg)", "1,000.01")
    tab.type("Reason, if it differs", "The saw.")
    tab.click("Record")
    expect tab.texts(css(".field-error")) == ["That would deduct more than remains."]
    expect not tab.is_visible("Record and deduct")
    expect remaining(museum) == 900 and last_minutes(museum.ann, 1) == earlier
  })
}
