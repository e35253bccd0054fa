// What the screens show and ask as requests are finalized.
import test_tabs { BrowserTab, css }
import server/scenarios { becomes_true, wait }
import ../share/material { mg }
import ./helpers {
  Museum, approve_by, backed, change_amount, entered, finalizing, invited, recorded, remaining,
  vote, withdrawing,
}
import ./main { play }
import ./requests
import ./specimens

with scenarios, test_tabs

fn figures(tab: BrowserTab) -> List<Text> { tab.texts(css(".stats dd")) }

test "finalizing one request raises the bar on another, on a screen that's already open" {
  play(() => {
    museum = Museum()
    _ = (
      backed(museum, 300, votes: 2),
      backed(museum, 250, votes: 2),
      backed(museum, 200, votes: 1),
    )
    (office, watching) = (museum.manager.open_tab("/requests/1"), museum.cy.open_tab("/requests/2"))
    expect watching.is_visible("Majority: needs 2 of 3, has 2")

    office.click("Finalize")
    expect office.is_visible(
      "This leaves 700 mg, 70% of the original. Request 2 will then need every curator. It can't be undone."
    )
    office.click("Approve and deduct")
    expect office.has_text(css(".alert"), "Approved on Mar 1, 2027.")
    expect figures(office) == ["1,000 mg", "1,000 mg", "100%", "300 mg", "700 mg", "70%"]

    expect becomes_true(15s, () => watching.is_visible("Unanimity: needs 3 of 3, has 2"))
    expect watching.has_text(css(".alert"), "it needs every curator")
    expect figures(watching) == ["1,000 mg", "700 mg", "70%", "250 mg", "450 mg", "45%"]
    expect watching.texts(css(".voters .warning"))
      == List.filled(2, Text("Cast when 1,000 mg remained"))
    expect watching.attribute(css(".low .track .kept"), "style") == "width: 45%;"
    expect watching.attribute(css(".low .track .asked"), "style") == "width: 25%;"

    // This one needs every curator from the start, so its bar wasn't raised.
    _ = backed(museum, 400, votes: 0)
    office.visit("/")
    expect office.texts(css(".request .badge")) == ["Bar raised", "Voting", "Voting", "Voting"]
    office.visit("/specimens")
    expect office.texts(css("td"))[1..] == ["Birds", "1,000 mg", "700 mg", "70%", "3", "Never"]
    office.click("Dodo")
    expect figures(office) == ["1,000 mg", "700 mg", "70%", "200 mg", "850 mg", "More than remains"]
  })
}

test "a manager whose click is overtaken by another's is told what's left" {
  play(() => {
    museum = Museum()
    (first, second) = (backed(museum, 600, votes: 3), backed(museum, 500, votes: 3))
    slow = invited("max", :manager).0.open_tab("/requests/{second}")
    slow.click("Finalize")
    slow.set_network(:late_request(2s))
    slow.click("Approve and deduct")
    museum.manager.send(finalizing([first]))
    expect becomes_true(
      15s,
      () => slow.has_text(
        css("body"),
        "Nothing was finalized. Request 2 asks for 500 mg, with only 400 mg left.",
      ),
    )

    slow.set_network(:ok)
    expect becomes_true(15s, () => slow.is_visible("Too little left"))
    expect figures(slow) == ["1,000 mg", "400 mg", "40%", "500 mg", "100 mg"]
    slow.click("Decline")
    slow.click("Decline request")
    expect slow.has_text(css(".alert"), "Declined on Mar 1, 2027. Recorded by max.")
  })
}

test "a manager who agreed to leave 600 mg is asked again before the last of it goes" {
  play(() => {
    museum = Museum()
    (first, second) = (backed(museum, 600, votes: 3), backed(museum, 400, votes: 3))
    slow = invited("max", :manager).0.open_tab("/requests/{second}")
    slow.click("Finalize")
    expect slow.has_text(css("dialog"), "This leaves 600 mg, 60% of the original.")
    museum.manager.send(finalizing([first]))
    wait(1m)

    slow.click("Approve and deduct")
    expect remaining(museum) == 400
    expect slow.has_text(css("dialog"), "This leaves 0 mg, 0% of the original.")
    slow.click("Approve and deduct")
    expect remaining(museum) == 0
  })
}

test "Finalize's question goes if the request loses its votes while that's open" {
  play(() => {
    museum = Museum()
    tab = museum.manager.open_tab("/requests/{backed(museum, 100, votes: 2)}")
    tab.click("Finalize")
    expect tab.is_visible("Approve request 1?")
    vote(museum.bo, 1, :oppose)
    expect becomes_true(15s, () => tab.count(css("dialog")) == 0)
    expect tab.has_text(
      css("body"),
      "This page changed before you could answer “Approve request 1?”",
    )
    expect museum.ann.send(Server.requests.one(1)).decision is none and remaining(museum) == 1_000
  })
}

test "Finalize asks nothing, and sends nothing, if the votes went just before it was pressed" {
  play(() => {
    museum = Museum()
    tab = museum.manager.open_tab("/requests/{backed(museum, 100, votes: 2)}")
    vote(museum.bo, 1, :oppose)
    tab.click("Finalize")
    expect tab.has_text(css("body"), "Something has just changed. Look again before you finalize.")
    expect tab.count(css("dialog")) == 0 and remaining(museum) == 1_000
  })
}

// What a colleague can do while a manager is being asked to confirm.
type Interruption = nothing | approve | approve_elsewhere | enter | enlarge | shrink | withdraw

test "the last question that a manager agreed to says what their finalizing did" {
  set_time_limit(2m)
  (is_together, interruption) = (each(true, false), each(Interruption.all))
  play(() => {
    museum = Museum()
    Museum { manager, ann, bo, cy, dodo } = museum
    _ = (backed(museum, 100, votes: 3), backed(museum, 50, votes: 3))
    (near_half, small) = (backed(museum, 450, votes: 0), backed(museum, 10, votes: 0))
    tab = invited("max", :manager).0
      .open_tab(if is_together { "/specimens/{dodo}/finalize" } else { "/requests/1" })
    tab.click(if is_together { "Finalize 2 requests" } else { "Finalize" })

    match interruption {
      :nothing => {}
      :approve => manager.send(finalizing([backed(museum, 20, votes: 2)]))
      :approve_elsewhere => {
        number = entered(manager, recorded(manager, "Auk", 80), 8)
        approve_by([ann, bo, cy], number)
        manager.send(finalizing([number]))
      }
      :enter => _ = entered(manager, dodo, 950)
      :enlarge => change_amount(manager, small, 480)
      :shrink => change_amount(manager, near_half, 5)
      :withdraw => manager.send(withdrawing(near_half))
    }

    before = manager.send(Server.specimens.one(dodo)).requests
    var questions = List<Text>()
    while tab.is_visible("Approve and deduct") and questions.size < 3 {
      questions += tab.texts(css("dialog"))
      tab.click("Approve and deduct")
    }

    expect questions.size == if interruption is :nothing | :approve_elsewhere { 1 } else { 2 }
    (agreed, after) = (questions[questions.size - 1], manager.send(Server.specimens.one(dodo)))
    expect agreed.contains("This leaves {mg(after.stock.remaining)},")
    for i, request in after.requests {
      is_raised = request.standing.bar() != before[i].standing.bar() and request.decision is none
      expect agreed.contains("Request {request.number} will then") == is_raised
    }
  })
}

test "a sample is deducted once, whatever the network does" {
  play(() => {
    museum = Museum()
    tab = museum.manager.open_tab("/requests/{backed(museum, 100, votes: 2)}")
    tab.click("Finalize")
    tab.set_network(each(:lost_request(1), :lost_reply(1), :repeat(5s)))
    tab.click("Approve and deduct")
    wait(45s)
    expect remaining(museum) == 900 and tab.has_text(css(".alert"), "Approved")
    expect not tab.has_text(css("body"), "already been decided")
  })
}

test "the order in which requests are finalized together decides which of them pass" {
  play(() => {
    museum = Museum()
    _ = (
      backed(museum, 300, votes: 3),
      backed(museum, 250, votes: 2),
      backed(museum, 100, votes: 2),
    )
    _ = backed(museum, 5, votes: 1)
    expect not museum.ann.open_tab("/specimens/{museum.dodo}").is_visible("Finalize together")

    tab = museum.manager.open_tab("/")
    tab.click("Finalize together")
    expect tab.texts(css(".turns .badge")) == ["Passes", "Keeps waiting", "Passes"]
    expect tab.texts(css(".outcome p")) == [
      "You approve requests 1 and 3, and 600 mg remains.",
      "Request 2 will then need every curator.",
    ]

    tab.press_in("Move request 2", "space")
    for key in ["arrowup", "space"] { tab.press(key) }
    expect tab.texts(css(".turns .badge, .turns p")) == [
      "Passes", "Leaves 750 mg, 75% of the original", "Majority: needs 2 of 3, has 2",
      "Passes", "Leaves 450 mg, 45% of the original", "Unanimity: needs 3 of 3, has 3",
      "Keeps waiting", "Leaves 350 mg, 35% of the original", "Unanimity: needs 3 of 3, has 2",
    ]

    tab.click("Finalize 2 requests")
    tab.click("Approve and deduct")
    expect remaining(museum) == 450
    expect tab.texts(css(".request a"))
      == ["100 mg of Dodo", "5 mg of Dodo", "300 mg of Dodo", "250 mg of Dodo"]
    expect tab.texts(css(".uncut a")) == ["300 mg of Dodo", "250 mg of Dodo"]
  })
}

test "a request that no longer fits says so, and stops asking for votes" {
  play(() => {
    museum = Museum()
    _ = (
      backed(museum, 600, votes: 3),
      backed(museum, 500, votes: 0),
      backed(museum, 10, votes: 1),
      backed(museum, 20, votes: 0),
    )
    office = museum.manager.open_tab("/requests/1")
    office.click("Finalize")
    expect office.has_text(css("dialog"), "Request 2 will then ask for more than remains.")
    office.click("Approve and deduct")
    office.visit("/new-request")
    expect office.is_visible("NH Dodo · 400 mg of 1,000 mg remains")

    tab = museum.ann.open_tab("/")
    expect tab.is_visible("3 requests are waiting.") and tab.is_visible("Only 400 mg remains")
    expect tab.texts(css("section[aria-label] > h2, .uncut h2, .request a, .request .muted")) == [
      "Needs your vote", "20 mg of Dodo", "Waiting", "500 mg of Dodo", "10 mg of Dodo",
      "You approved", "Awaiting their cut", "600 mg of Dodo",
    ]
  })
}
