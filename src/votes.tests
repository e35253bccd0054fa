import random
import tasks
import test_tabs { BrowserTab, css }
import server/scenarios { TestClient, anonymous, becomes_true }
import ../share/material { Milligrams }
import ../share/voting { Tally }
import ./helpers {
  Museum, amend, approve_by, change_amount, declining, entered, finalizing, give_role, id_of,
  in_favor, invited, question_for, relabel, remaining, vote,
}
import ./main { play }
import ./people
import ./requests

with scenarios

fn tally(reader: TestClient, number: Int) -> Tally {
  reader.send(Server.requests.one(number)).standing.tally
}

test "a curator has one vote on each request, and can change it" {
  play(() => {
    Museum { manager, ann, bo, dodo, .. } = Museum()
    (first, second) = (entered(manager, dodo, 10), entered(manager, dodo, 20))
    approve_by([ann, ann, bo], first)
    expect tally(ann, first) == Tally { curators: 3, approving: 2 }
    expect tally(ann, second) == Tally { curators: 3 }

    (choice, abstaining) = each((Choice.oppose, 0), (Choice.abstain, 1))
    vote(ann, first, choice)
    expect tally(ann, first) == Tally { curators: 3, approving: 1, withholding: 1, abstaining }
  })
}

test "a manager, an observer and a visitor have no vote" {
  play(() => {
    Museum { manager, ann, dodo, .. } = Museum()
    casting = Server.votes.cast(question_for(ann, entered(manager, dodo, 10)), in_favor)
    for other in [manager, invited("olive").0] {
      expect other.send(Server.votes.roll_call(1)).question is none
      expect other.send(casting) fails e and e.message == "Only curators vote."
    }

    expect anonymous().send(casting) fails e and e.kind is :signed_out
  })
}

test "an approval stops counting when its curator leaves the committee" with test_tabs {
  play(() => {
    Museum { manager, ann, bo, dodo, .. } = Museum()
    approve_by([ann, bo], entered(manager, dodo, 10))
    id = id_of(manager, "ann")
    manager.send(each(Server.people.set_disabled(id, true), Server.people.set_role(id, :manager)))
    expect tally(bo, 1) == Tally { curators: 2, approving: 1 }
    expect bo.send(Server.votes.roll_call(1)).voters[2].vote?.status == :left_committee
    expect bo.open_tab("/requests/1").texts(css(".voters .warning"))
      == ["Not counted: they left the committee"]
  })
}

test "an invited curator counts until the invitation is withdrawn" {
  play(() => {
    Museum { manager, dodo, .. } = Museum()
    number = entered(manager, dodo, 10)
    manager.send(Server.people.invite("di", "di@example.com", :curator))
    expect tally(manager, number).curators == 4
    manager.send(Server.people.withdraw(id_of(manager, "di")))
    expect tally(manager, number).curators == 3
  })
}

test "changing a request sets its votes aside, even if it's changed back" {
  play(() => {
    Museum { manager, ann, bo, dodo, .. } = Museum()
    vote(ann, entered(manager, dodo, 10), :approve)
    change_amount(manager, 1, 10)
    expect tally(ann, 1).approving == 1

    out_of_date = question_for(bo, 1)
    change_amount(manager, 1, 400)
    expect bo.send(Server.votes.cast(out_of_date, in_favor)) fails e
      and e.message.contains("Look again")
    change_amount(manager, 1, 10)
    expect tally(ann, 1).approving == 0
  })
}

test "correcting a specimen's amount sets votes aside, but its collection and description don't" {
  play(() => {
    Museum { manager, ann, dodo, .. } = Museum()
    vote(ann, entered(manager, dodo, 600), :approve)
    amend(manager, dodo, it => { it.collection = "Extinct birds" })
    amend(manager, dodo, it => { it.description = "From Mauritius." })
    expect tally(ann, 1).approving == 1
    amend(manager, dodo, it => { it.original = 9_000 })
    expect tally(ann, 1).approving == 0
  })
}

test "votes don't follow a specimen to another name or catalog number" with test_tabs {
  (name, catalog_number) = each(("Solitaire", "NH Dodo"), ("Dodo", "D 2"))
  play(() => {
    Museum { manager, ann, bo, cy, dodo } = Museum()
    approve_by([ann, bo], entered(manager, dodo, 500))
    out_of_date = question_for(cy, 1)
    relabel(manager, dodo, name, catalog_number)

    expect tally(ann, 1).approving == 0
    expect manager.send(finalizing([1])) fails e and e.code == "changed_elsewhere"
    expect_short(manager, finalizing([1], revision: 2), "2 of 3 votes, and has 0")
    expect cy.send(Server.votes.cast(out_of_date, in_favor)) fails e
      and e.message.contains("Look again")
    expect cy.open_tab("/requests/1").texts(css(".timeline p"))[0]
      == "Collections manager changed Dodo (NH Dodo) to {name} ({catalog_number}), which sets aside any votes on request 1."
  })
}

test "a vote that arrives late doesn't replace the curator's newer one" {
  play(() => {
    Museum { manager, ann, dodo, .. } = Museum()
    delayed = Server.votes.cast(question_for(ann, entered(manager, dodo, 10)), in_favor)
    vote(ann, 1, :oppose)
    expect ann.send(delayed) fails e and e.code == "changed_elsewhere"
  })
}

test "curators who vote at the same moment are all counted" {
  play(() => {
    simulate(only: [], () => {
      Museum { manager, ann, bo, cy, dodo } = Museum()
      (number, curators) = (entered(manager, dodo, 10), [ann, bo, cy])
      _ = tasks.map_index(3, i => vote(curators[i], number, :approve))
      expect tally(manager, number).approving == 3
    })
  })
}

// ## Curators who leave

fn expect_short(manager: TestClient, call: calls.ExportCall<()>, votes: Str) {
  expect manager.send(call) fails e and e.message.ends_with("so it needs {votes}.")
}

test "curators who oppose or abstain keep their seats when they're taken off" with test_tabs {
  play(() => {
    Museum { manager, ann, bo, cy, dodo } = Museum()
    vote(ann, entered(manager, dodo, 1_000), :approve)
    vote(bo, 1, :oppose)
    vote(cy, 1, :abstain)
    relenting = Server.votes.cast(question_for(bo, 1), in_favor)
    give_role(manager, "bo", each(:observer, :manager))
    manager.send(Server.people.set_disabled(id_of(manager, "cy"), true))

    expect_short(manager, finalizing([1]), "3 of 3 votes, and has 1")
    expect bo.send(relenting) fails e and e.message == "Only curators vote."
    expect not bo.open_tab("/requests/1").is_visible("Change my vote")

    // The decision keeps them as they were, though one of them then returns.
    manager.send(declining(1))
    give_role(manager, "bo", :curator)
    tab = ann.open_tab("/requests/1")
    expect tab.has_text(css(".alert"), "Declined")
    expect tab.is_visible("Unanimity: needs 3 of 3, has 1")
    expect marks(tab) == ["approving", "abstaining", "opposing last-needed"]
    expect tab.texts(css(".voters strong, .voters .choice"))
      == ["ann", "Approve", "bo", "Oppose", "cy", "Abstain"]
    expect tab.texts(css(".voters .warning"))
      == List.filled(2, Text("Left the committee, but their seat counts as withholding approval"))
  })
}

test "an objection that an edit set aside keeps its seat too, until its curator returns" {
  play(() => {
    museum = Museum()
    Museum { manager, ann, bo, cy, dodo } = museum
    vote(ann, entered(manager, dodo, 100), :approve)
    for objector in [bo, cy] { vote(objector, 1, :oppose) }
    change_amount(manager, 1, 90)
    for name in ["bo", "cy"] { give_role(manager, name, :observer) }
    vote(ann, 1, :approve)
    expect_short(manager, finalizing([1], revision: 2), "2 of 3 votes, and has 1")

    give_role(manager, "bo", :curator)
    expect tally(ann, 1) == Tally { curators: 3, approving: 1, withholding: 1 }
    vote(bo, 1, :approve)
    manager.send(finalizing([1], revision: 2))
    expect tally(ann, 1) == Tally { curators: 3, approving: 2, withholding: 1 }
    expect remaining(museum) == 910
  })
}

test "a seat is only kept on the requests that its curator objected to" {
  play(() => {
    museum = Museum()
    Museum { manager, ann, bo, cy, dodo } = museum
    for _ in 0..2 { approve_by([ann, bo], entered(manager, dodo, 600)) }
    vote(cy, 1, :oppose)
    give_role(manager, "cy", :observer)
    expect_short(manager, finalizing([1]), "3 of 3 votes, and has 2")

    manager.send(finalizing([2]))
    expect tally(ann, 2) == Tally { curators: 2, approving: 2 } and remaining(museum) == 400
    standing = ann.send(Server.requests.one(entered(manager, dodo, 10))).standing
    expect standing.votes_needed() == 2 and standing.tally.curators == 2
  })
}

// ## Through the page

// The classes of the marks in the row of votes.
fn marks(tab: BrowserTab) -> List<Text> {
  List.filled_by(tab.count(css(".seats i")), i => {
    tab.attribute(css(".seats i:nth-child({i + 1})"), "class") else ""
  })
}

test "an approval, an abstention and an objection each have their own mark" with test_tabs {
  play(() => {
    Museum { manager, ann, bo, cy, dodo } = Museum()
    vote(ann, entered(manager, dodo, 1_000), :approve)
    vote(bo, 1, :oppose)
    vote(cy, 1, :abstain)
    expect marks(ann.open_tab(each("/", "/requests/1")))
      == ["approving", "abstaining", "opposing last-needed"]
  })
}

test "the row of votes has a mark for each line of the roll call that counts, of its kind" (
  seed: u32,
) with test_tabs {
  set_time_limit(2m)
  play(() => {
    Museum { manager, ann, bo, cy, dodo } = Museum()
    (curators, names) = ([ann, bo, cy], ["ann", "bo", "cy"])
    tab = manager.open_tab("/requests/{entered(manager, dodo, 10)}")
    var rng = random.new(seed)
    for round in 1..=12 {
      (who, choice) = (rng.below(3), Choice.all[rng.below(3)])
      give_role(manager, names[who], :curator)
      vote(curators[who], 1, choice)
      if rng.chance(0.3) { give_role(manager, names[who], :observer) }
      if rng.chance(0.2) { change_amount(manager, 1, Milligrams(10 + round)) }

      scenarios.wait(2s)
      expect tab.texts(css(".voters strong")).has(names[who])
      for (verb, mark) in [
        ("Approve", "approving"), ("Oppose", "opposing"), ("Abstain", "abstaining"),
      ] {
        expect marks(tab).count(it => it.contains(mark))
          == tab.texts(css(".voters span.choice")).count(it => it == verb)
      }
    }
  })
}

test "a curator votes and changes their mind, and a colleague's screen follows" with test_tabs {
  play(() => {
    Museum { manager, ann, bo, dodo, .. } = Museum()
    vote(bo, entered(manager, dodo, 10), :abstain, "She's my student.")
    (tab, watching) = (ann.open_tab("/requests/1"), manager.open_tab("/requests/1"))
    expect not watching.is_visible("Cast my vote") and not tab.is_visible("Edit")

    tab.click("Approve")
    tab.type("Your reason", " ")
    tab.click("Cast my vote")
    expect tab.is_visible("Say why, in up to 2,000 characters.")
    tab.type("Your reason", "A small price.")
    tab.click("Cast my vote")
    expect becomes_true(15s, () => watching.is_visible("Majority: needs 2 of 3, has 1"))
    expect watching.texts(css(".voters strong, .voters .choice, .voters p"))
      == ["ann", "Approve", "A small price.", "bo", "Abstain", "She's my student.", "cy", "No vote"]
    expect marks(watching) == ["approving", "last-needed", "abstaining"]

    tab.click("Change my vote")
    tab.click("Oppose")
    tab.type("Your reason", "A scan would do.")
    tab.click("Cast my vote")
    expect becomes_true(15s, () => watching.is_visible("Blocked"))
  })
}

test "each person's first screen starts with what's waiting on them" with test_tabs {
  play(() => {
    Museum { manager, ann, bo, dodo, .. } = Museum()
    approve_by([ann, bo], entered(manager, dodo, 10))
    _ = entered(manager, dodo, 20)

    headings = css("section[aria-label] > h2, .request a")
    expect ann.open_tab("/").texts(headings)
      == ["Needs your vote", "20 mg of Dodo", "Waiting", "10 mg of Dodo"]
    expect manager.open_tab("/").texts(headings)
      == ["Ready to finalize", "10 mg of Dodo", "Waiting", "20 mg of Dodo"]
  })
}

test "a curator is stopped once if the amount changes while they write" with test_tabs {
  play(() => {
    Museum { manager, ann, dodo, .. } = Museum()
    tab = ann.open_tab("/requests/{entered(manager, dodo, 10)}")
    tab.click("Approve")
    tab.type("Your reason", "A small price.")
    change_amount(manager, 1, 400)
    expect becomes_true(15s, () => tab.is_visible("400 mg of Dodo"))

    tab.click("Cast my vote")
    expect tab.has_text(css("form"), "changed") and tally(ann, 1).approving == 0
    tab.click("Cast my vote")
    expect tally(ann, 1).approving == 1
  })
}

test "a vote that's on its way when the specimen is renamed is refused" with test_tabs {
  play(() => {
    Museum { manager, ann, dodo, .. } = Museum()
    tab = ann.open_tab("/requests/{entered(manager, dodo, 10)}")
    tab.click("Approve")
    tab.type("Your reason", "A small price.")
    tab.set_network(:late_request(2s))
    tab.click("Cast my vote")
    amend(manager, dodo, it => { it.name = "Solitaire" })
    expect becomes_true(15s, () => tab.has_text(css("form"), "Look again"))
    expect tab.is_visible("10 mg of Solitaire") and tally(ann, 1).approving == 0
  })
}

test "a curator whose vote was set aside is told so, and asked again" with test_tabs {
  play(() => {
    Museum { manager, ann, dodo, .. } = Museum()
    vote(ann, entered(manager, dodo, 10), :approve)
    change_amount(manager, 1, 20)
    tab = ann.open_tab("/requests/1")
    expect tab.texts(css(".voters del, .voters .warning"))
      == ["Approve", "Not counted: cast before an edit, or a return that lowered the bar"]
    expect tab.is_visible("Cast my vote")
  })
}
