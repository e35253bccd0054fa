// Data that earlier builds saved still opens. test/old_stores has the journal of each store, which
// that build wrote in a scene, and the spare journal, which was the same for all of them.
import test_tabs { css }
import server/scenarios { checkpoint, day, kill, start, wait, write_file }
import ./account
import ./helpers {
  Museum, amend, confirming, cutting, lines_on, relabel, remaining, rename, returned, signed_in,
  subjects_to, vote, weighed, weighing, weight,
}
import ./ledger
import ./main { play }
import ./minutes
import ./requests
import ./specimens

with scenarios

// By the last build that didn't record cuts. It has `Museum()`, in which request 1 took 300 mg
// while request 2 waited for 250 mg with two approvals. Request 3, for 600 mg, was entered
// afterward.
const before_cuts: [u8] = embed "../test/old_stores/before_cuts.journal"

// By the last build that didn't record weighings. Its dodo has lost 100 mg.
const before_weighings: [u8] = embed "../test/old_stores/before_weighings.journal"

// By the last build that took U+2800 and U+202E for ordinary characters. Its tests below give its
// names, numbers, ledger and minutes.
const with_namesakes: [u8] = embed "../test/old_stores/with_namesakes.journal"

// By the last build whose queues all held one type of notice. It has what `queue_mail_in_outage`
// leaves, in notices.tests.
const with_queued_mail: [u8] = embed "../test/old_stores/with_queued_mail.journal"

const spare_journal: [u8] = embed "../test/old_stores/spare.journal"

// Starts the server again, on that store.
fn old_museum(journal: [u8]) -> Museum {
  kill()
  write_file("data/state.0", journal)
  write_file("data/state.1", spare_journal)
  start([])

  // Every scene uses the same idempotency keys, so those in the store have to expire.
  wait(day * 7)
  manager = signed_in("manager")
  dodo = copy manager.send(Server.specimens.list())[0].id
  Museum { manager, ann: signed_in("ann"), bo: signed_in("bo"), cy: signed_in("cy"), dodo }
}

test "a store from before cuts were recorded keeps its material and its raised bars" {
  play(() => {
    museum = old_museum(before_cuts)
    waiting = museum.ann.send(Server.requests.docket()).waiting
    expect remaining(museum) == 700
    expect waiting.map(it => (it.number, it.is_bar_raised, it.standing.tally.approving))
      == [(2, true, 2), (3, false, 1)]
  })
}

test "an old approval counts as cut exactly, and returning all of it undoes no decision"
    with test_tabs {
  play(() => {
    museum = old_museum(before_cuts)
    Museum { manager, ann, dodo, .. } = museum
    expect ann.send(Server.requests.docket()).uncut.is_empty() and weight(museum) == "700 mg"
    expect manager.send(cutting(1, 310)) fails e and e.message.ends_with("already been recorded.")
    expect ann.get("/decisions.csv").body.lines()[1].ends_with(",700.00,300.00")
    expect returned(museum, 300.01, against: 1) fails e and e.message.starts_with("Only 300 mg")

    ann.send(confirming(returned(museum, 300, against: 1), eased: [2]))
    kill()
    start([])
    expect remaining(museum) == 1_000
    expect ann.get("/decisions.csv").body.lines()[1].ends_with(",700.00,0.00")
    tab = ann.open_tab("/specimens/{dodo}")
    expect lines_on(tab) == [
      "1 | Approval Request 1 | Mar 1, 2027 | Collections manager | −300 mg | 700 mg",
      "2 | Return Request 1 Found. | Mar 8, 2027 | ann | +300 mg | 1,000 mg",
    ]

    tab.visit("/requests/1")
    expect tab.texts(css(".stats dd"))[4] == "700 mg"
      and tab.texts(css(".sample > p")) == [
        "This was approved before cuts were recorded, so it counts as cut exactly.",
        "0 mg is taken, counting any excess and confirmed returns.",
      ]

    expect amend(manager, dodo, it => { it.original = 2_000 }) fails e
      and e.message.ends_with("the original amount is fixed.")
    office = manager.open_tab("/specimens/{dodo}")
    office.click("Edit")
    expect office.is_disabled("Usable material (mg)")
  })
}

test "an old specimen has never been weighed, and its loss keeps its line" with test_tabs {
  play(() => {
    museum = old_museum(before_weighings)
    tab = museum.ann.open_tab("/specimens/{museum.dodo}")
    expect weighed(tab) == "It has never been weighed."

    museum.manager.send(weighing(museum, 899, seen: 900))
    kill()
    start([])
    tab.reload()
    expect lines_on(tab) == [
      "1 | Loss Dropped. | Mar 1, 2027 | Collections manager | −100 mg | 900 mg",
      "2 | Loss Weighed at 899 mg | Mar 8, 2027 | Collections manager | −1 mg | 899 mg",
    ]
  })
}

test "names and numbers that would now be refused stay, and stop nobody's work" {
  play(() => {
    Museum { manager, bo, cy, .. } = old_museum(with_namesakes)
    expect manager.send(Server.requests.docket()).committee.map(it => it.name)
      == ["Ann", "Ann\u{2800}", "\u{202e}yC\u{202c}"]
    for curator in [bo, cy] {
      vote(curator, 1, :approve)
      rename(curator, curator.send(Server.account.me()).name)
    }

    rename(bo, "Bo")
    for listed in manager.send(Server.specimens.list()) {
      amend(manager, listed.id, it => { it.description = "From Mauritius." })
    }

    kill()
    start([])
    expect manager.send(Server.specimens.list()).map(it => it.catalog_number)
      == ["1", "1\u{2800}", "2\u{200e}"]
    expect manager.send(Server.requests.one(1)).standing.tally.approving == 2
  })
}

test "a number that was saved with a blank is compared without it" {
  play(() => {
    Museum { manager, dodo, .. } = old_museum(with_namesakes)
    relabel(manager, dodo, "Dodo", "3")
    expect relabel(manager, dodo, "Dodo", "1") fails e
      and e.message == "That number belongs to “Auk”."
  })
}

test "a weighing that deducted while a return waited keeps its line, and old entries their words" {
  play(() => {
    Museum { ann, dodo, .. } = old_museum(with_namesakes)
    book = ann.send(Server.ledger.of_specimen(dodo))
    expect book.lines.map(it => (it.reading, it.left)) == [(none, 900), (990, 890)]
    expect book.returns.map(it => it.amount) == [100]
    expect ann.send(Server.minutes.latest(none)).minutes[..5].map(it => it.deed) == [
      "entered request 1 to sample Dodo: 100 mg for Dr. Reyes (Leiden, Ancient DNA)",
      "recorded a loss of 10 mg, leaving 890 mg of Dodo",
      "recorded a weighing of 990 mg for Dodo, which should have weighed 1,000 mg",
      "entered return 1, of 100 mg to Dodo, against line 1 of its ledger",
      "recorded a loss of 100 mg, leaving 900 mg of Dodo",
    ]
  })
}

test "mail that an earlier build queued still goes after an upgrade" {
  play(() => {
    since = checkpoint()
    _ = old_museum(with_queued_mail)
    for name in ["ann", "bo"] {
      expect subjects_to(name, since) == [
        "Request 1 was cut beyond its approval",
        "Request 2 needs your vote",
        "Return 1 is waiting for a curator",
      ]
    }

    expect subjects_to("cy", since) == ["You were taken off the committee"]
  })
}
