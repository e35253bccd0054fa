import test_tabs { BrowserTab, css }
import server/scenarios { kill, start, wait }
import ../share/material { Amount }
import ./helpers {
  Museum, amend, backed, confirming, cutting, described, invited, last_minutes, lines_on, losing,
  post_unchecked, race, recorded, remaining, returned, score, weighed, weighing, with_sample,
}
import ./ledger { ShownLine }
import ./main { play }
import ./returns
import ./specimens

with scenarios

// What remains of the dodo, and what it should weigh.
fn books(museum: Museum) -> (Mass, Milligrams) {
  (remaining(museum), museum.cy.send(Server.ledger.of_specimen(museum.dodo)).should_weigh)
}

fn lines(museum: Museum) -> List<ShownLine> {
  museum.cy.send(Server.ledger.of_specimen(museum.dodo)).lines
}

test "a weighing that agrees is minuted, and leaves the specimen free to correct or delete" {
  play(() => {
    museum = Museum()
    Museum { manager, ann, dodo, .. } = museum
    manager.send(weighing(museum, 1_000))
    expect lines(museum).is_empty()
    expect last_minutes(ann, 1) == [
      "Collections manager recorded a weighing of 1,000 mg for Dodo (NH Dodo), which should have weighed 1,000 mg",
    ]

    amend(manager, dodo, it => { it.original = 2_000 })
    expect books(museum) == (2_000, 2_000)
    manager.send(Server.specimens.delete(dodo, Seen.of(described("Dodo", 2_000))))
    expect ann.send(Server.specimens.list()).is_empty()
  })
}

test "a low reading is a loss like any other, and is deducted once" {
  play(() => {
    museum = Museum()
    Museum { manager, ann, dodo, .. } = museum
    manager.send(weighing(museum, 985.5, note: "Stocktaking"))
    expect amend(manager, dodo, it => { it.original = 2_000 }) fails e
      and e.message.ends_with("the original amount is fixed.")

    manager.send(weighing(museum, 985.5, seen: 985.5))
    expect lines(museum).map(it => (it.kind, it.amount, it.reading, copy it.reason))
      == [(:loss, 14.5, 985.5, "Stocktaking")]
    expect books(museum) == (985.5, 985.5)
    expect last_minutes(ann, 3) == [
      "Collections manager recorded a weighing of 985.5 mg for Dodo (NH Dodo), which should have weighed 1,000 mg: Stocktaking",
      "Collections manager recorded a loss of 14.5 mg, leaving 985.5 mg of Dodo (NH Dodo): Stocktaking",
      "Collections manager recorded a weighing of 985.5 mg for Dodo (NH Dodo), which should have weighed 985.5 mg",
    ]

    expect returned(museum, 14.51, against: 1) fails e and e.message.starts_with("Only 14.5 mg")
    expect returned(museum, 14.5, against: 1) == 1
  })
}

test "a sample that awaits its cut is still on the balance" {
  play(() => {
    museum = with_sample(100)

    // Another specimen's return doesn't stop the weighing.
    auk = recorded(museum.manager, "Auk", 8)
    museum.manager.send(Server.ledger.record_loss(auk, 1, "Dropped."))
    _ = museum.manager.send(Server.returns.enter(auk, 1, 1, "Found."))

    museum.manager.send(weighing(museum, 990))
    expect lines(museum)[1].amount == 10 and books(museum) == (890, 990)
    museum.manager.send(cutting(1, 100))
    expect books(museum) == (890, 890)
  })
}

const return_1_waits = "A low reading can't be saved while return 1 is waiting. Settle it first."

test "a low reading is refused while a return waits, so a mistyped cut isn't deducted twice" {
  play(() => {
    museum = with_sample(400)
    Museum { manager, ann, .. } = museum
    manager.send(cutting(1, 300))
    _ = backed(museum, 100, votes: 2)
    earlier = (lines(museum), last_minutes(ann, 1))
    for reading in [Mass(600), 699.99, 0] {
      expect manager.send(weighing(museum, reading, seen: 700)) fails e
        and e.message == return_1_waits
    }

    expect (lines(museum), last_minutes(ann, 1)) == earlier
    (person, answer) =
      each((manager, Server.returns.withdraw(1, "No.")), (ann, Server.returns.reject(1, "No.")))
    person.send(answer)
    manager.send(weighing(museum, 600, seen: 600))
    expect lines(museum).size == 1 and books(museum) == (600, 600) and score(museum, 2) == (2, 2)
  })
}

test "while a return waits, only a low reading has to wait for it to be confirmed" {
  play(() => {
    museum = Museum()
    Museum { manager, ann, .. } = museum
    manager.send(losing(museum, 100))
    _ = returned(museum, 100, against: 1)
    expect manager.send(weighing(museum, 900)) fails e and e.message == return_1_waits
    for reading in [Mass(1_000), 1_001] {
      manager.send(weighing(museum, reading))
      expect ann.send(Server.ledger.of_specimen(museum.dodo)).last_weighing?.reading == reading
        and lines(museum).size == 1
    }

    ann.send(confirming(1))
    manager.send(weighing(museum, 980))
    expect lines(museum)[2].amount == 20 and books(museum) == (980, 980)
  })
}

test "a high reading is minuted, but only a confirmed return adds material or lowers a bar" {
  play(() => {
    museum = Museum()
    Museum { manager, ann, .. } = museum
    manager.send(weighing(museum, 1_000.01))
    expect lines(museum).is_empty() and books(museum) == (1_000, 1_000)

    manager.send(losing(museum, 100))
    _ = backed(museum, 450, votes: 2)
    manager.send(weighing(museum, 960, seen: 900))
    expect lines(museum).size == 1 and books(museum) == (900, 900) and score(museum, 1) == (3, 2)
    expect last_minutes(ann, 1) == [
      "Collections manager recorded a weighing of 960 mg for Dodo (NH Dodo), which should have weighed 900 mg",
    ]

    ann.send(confirming(returned(museum, 60, against: 1), eased: [1]))
    expect books(museum) == (960, 960) and score(museum, 1) == (2, 0)
  })
}

test "a reading that's short by more than remains is refused" {
  play(() => {
    museum = with_sample(400)
    earlier = last_minutes(museum.ann, 1)
    expect museum.manager.send(weighing(museum, 399.99)) fails e
      and e.message
        == "That's 600.01 mg short, and only 600 mg remains. Settle its cuts and returns first."
    expect books(museum) == (600, 1_000) and last_minutes(museum.ann, 1) == earlier

    museum.manager.send(weighing(museum, 400))
    expect books(museum) == (0, 400)
  })
}

test "a weighing isn't saved if the specimen should weigh something else than its manager saw" {
  play(() => {
    museum = with_sample(100)
    Museum { manager, ann, .. } = museum
    manager.send(each(cutting(1, 100), losing(museum, 100), weighing(museum, 900)))
    earlier = (lines(museum), last_minutes(ann, 1))
    for reading in [Mass(890), 900, 1_000] {
      expect manager.send(weighing(museum, reading)) fails e
        and e.message == "Nothing was saved, since it should now weigh 900 mg. Look again."
    }

    expect (lines(museum), last_minutes(ann, 1)) == earlier
  })
}

test "of two weighings against the same figure, exactly one is saved" {
  play(() => {
    (museum, (max, _)) = (Museum(), invited("max", :manager))
    statuses =
      race(museum.manager.new_call(weighing(museum, 990)), max.new_call(weighing(museum, 980)))
    expect statuses.sorted() == [200, 400] and lines(museum).size == 1
    expect remaining(museum) == if statuses[0] == 200 { 990 } else { 980 }
  })
}

test "of a low reading and a return at the same moment, the reading is only saved if it's first" {
  play(() => {
    (museum, (max, _)) = (Museum(), invited("max", :manager))
    museum.manager.send(losing(museum, 100))
    statuses = race(
      museum.manager.new_call(weighing(museum, 890, seen: 900)),
      max.new_call(Server.returns.enter(museum.dodo, 1, 100, "Found.")),
    )

    is_saved = statuses[0] == 200
    expect statuses[1] == 200 and remaining(museum) == if is_saved { 890 } else { 900 }
    expect last_minutes(max, 1)[0].starts_with("max entered return 1")
  })
}

test "only a manager records a weighing, of 0 mg or more" {
  play(() => {
    museum = Museum()
    for other in [museum.ann, invited("olive").0] {
      expect other.send(weighing(museum, 990)) fails e and e.kind is :forbidden
    }

    for (reading, status, left) in [
      ("-1", 400, Mass(1_000)), ("5.001", 400, 1_000), ("", 400, 1_000), ("0", 200, 0),
    ] {
      fields: [(Str, Str)] = [("seen", "1000"), ("reading", reading), ("note", "")]
      expect post_unchecked(museum, "weighings/record", fields) == status
      expect books(museum) == (left, left)
    }
  })
}

test "a weighing's longest note is kept whole" {
  play(() => {
    (museum, note) = (Museum(), "é".repeat(2_000))
    museum.manager.send(weighing(museum, 990, note: note))
    expect lines(museum)[0].reason == note
  })
}

// ## On the screen

// Opens the form on the dodo's screen, and types the reading.
fn begin_weighing(museum: Museum, reading: Str) -> BrowserTab {
  tab = museum.manager.open_tab("/specimens/{museum.dodo}")
  tab.click("Record a weighing")
  tab.type("Reading (mg)", reading)
  tab
}

test "a specimen's screen gives its last weighing, also after a restart" with test_tabs {
  play(() => {
    museum = Museum()
    tab = museum.ann.open_tab("/specimens/{museum.dodo}")
    expect weighed(tab) == "It has never been weighed." and not tab.is_visible("Record a weighing")

    office = begin_weighing(museum, "1,000")
    office.click("Record")
    expect office.count(css("dialog")) == 0 and office.is_visible("Delete")
    kill()
    start([])
    tab.reload()
    expect weighed(tab)
      == "Last weighed on Mar 1, 2027, at 1,000 mg. Recorded by Collections manager."
    expect tab.is_visible("Nothing has been deducted from this specimen.")
    tab.visit("/minutes")
    expect tab.texts(css(".timeline p"))[0]
      == "Collections manager recorded a weighing of 1,000 mg for Dodo (NH Dodo), which should have weighed 1,000 mg."

    wait(24h)
    invited("max", :manager).0.send(weighing(museum, 985.5, note: "Stocktaking"))
    tab.visit("/specimens/{museum.dodo}")
    expect weighed(tab) == "Last weighed on Mar 2, 2027, at 985.5 mg. Recorded by max."
    expect lines_on(tab)
      == ["1 | Loss Weighed at 985.5 mg Stocktaking | Mar 2, 2027 | max | −14.5 mg | 985.5 mg"]
  })
}

test "a manager is warned before a weighing's loss, as before any other" with test_tabs {
  play(() => {
    museum = Museum()
    _ = backed(museum, 500, votes: 2)
    tab = begin_weighing(museum, "999.99")
    tab.click("Record")
    expect tab.is_visible("Record a loss of 0.01 mg?")
      and tab.is_visible(
        "This leaves 999.99 mg, 99.9% of the original. Request 1 will then need every curator. It can't be undone."
      )

    tab.press("escape")
    expect weighed(tab) == "It has never been weighed." and tab.value("Reading (mg)") == "999.99"

    tab.click("Record")
    tab.set_network(each(:ok, :lost_reply(3), :repeat(5s)))
    tab.click("Record and deduct")
    wait(45s)
    expect tab.count(css("dialog")) == 0 and score(museum, 1) == (3, 2)
    expect lines(museum).map(it => it.left) == [999.99]

    // Their own change doesn't stop their next weighing.
    tab.set_network(:ok)
    tab.click("Record a weighing")
    expect tab.value("Reading (mg)") == ""
    tab.type("Reading (mg)", "999.99")
    tab.click("Record")
    expect tab.count(css("dialog")) == 0 and lines(museum).size == 1
  })
}

test "a manager whose figure changes before they agree to a weighing is told to look again"
    with test_tabs {
  is_asking = each(true, false)
  play(() => {
    museum = Museum()
    tab = begin_weighing(museum, "980")
    if is_asking { tab.click("Record") }
    invited("max", :manager).0.send(weighing(museum, 990))
    wait(20s)
    if not is_asking { tab.click("Record") }
    tab.click("Record and deduct")
    expect tab.is_visible(
      "That wasn't saved, because this has changed since you opened it. Please check it and try again."
    )

    expect remaining(museum) == 990 and tab.has_text(css("dialog"), "It should weigh 990 mg.")
    tab.click("Record")
    expect tab.is_visible("Record a loss of 10 mg?")
    tab.click("Record and deduct")
    expect lines(museum).map(it => it.left) == [990, 980]
  })
}

test "a manager whose weighing is overtaken on its way is told to look again" with test_tabs {
  reading = each("980", "1,000")
  play(() => {
    (museum, (max, _)) = (Museum(), invited("max", :manager))
    tab = begin_weighing(museum, reading)
    tab.set_network(:late_request(5s))  // This holds up the save, and not the warning.
    tab.click("Record")
    if reading == "980" { tab.click("Record and deduct") }
    max.send(weighing(museum, 990))
    wait(45s)
    expect tab.is_visible("Nothing was saved, since it should now weigh 990 mg. Look again.")
    expect weighed(tab) == "Last weighed on Mar 1, 2027, at 990 mg. Recorded by max."
  })
}

test "the form for a weighing explains a reading that it refuses, and takes one of 0 mg"
    with test_tabs {
  play(() => {
    museum = with_sample(400)
    tab = begin_weighing(museum, "")
    expect tab.texts(css("dialog .alert"))
      == ["If a sample has already come off, record its cut first, or it will be deducted twice."]
    for (mistake, message) in [
      ("", "This is required."),
      ("-1", "Enter a number from 0 to 1000000000000."),
      ("5.001", "Enter a plain number such as 1.50, with at most 2 decimal places."),
      ("399", "That's 601 mg short, and only 600 mg remains. Settle its cuts and returns first."),
    ] {
      tab.type("Reading (mg)", mistake)
      tab.click("Record")
      expect tab.texts(css(".field-error")) == [message]
        and weighed(tab) == "It has never been weighed."
    }

    museum.manager.send(cutting(1, 1_000))
    tab.visit("/specimens/{museum.dodo}")
    tab.click("Record a weighing")
    tab.type("Reading (mg)", "0")
    tab.click("Record")
    expect weighed(tab).contains(", at 0 mg.") and books(museum) == (0, 0)
  })
}

test "the form for a weighing names the returns to settle, and asks about no loss meanwhile"
    with test_tabs {
  play(() => {
    museum = Museum()
    museum.manager.send(losing(museum, 100))
    for amount in [Amount(10), 20, 70] { _ = returned(museum, amount, against: 1) }
    tab = begin_weighing(museum, "900")
    all_three =
      "A low reading can't be saved while returns 1, 2 and 3 are waiting. Settle them first."
    expect tab.texts(css("dialog p"))
      == ["It should weigh 1,000 mg. Any more is recorded, and adds nothing.", all_three]
    tab.click("Record")
    expect tab.texts(css(".field-error")) == [all_three] and not tab.is_visible("Record and deduct")

    tab.type("Reading (mg)", "1,000")
    tab.click("Record")
    expect weighed(tab).contains(", at 1,000 mg.") and lines(museum).size == 1
  })
}

test "a low reading isn't sent if a return came to wait while its question was open"
    with test_tabs {
  play(() => {
    museum = with_sample(100)
    tab = begin_weighing(museum, "990")
    tab.click("Record")
    museum.manager.send(cutting(1, 0))                  // It should still weigh 1,000 mg.
    tab.set_network(:late_request(5s), optional: true)  // A save would arrive after the confirming.
    tab.click("Record and deduct")
    museum.ann.send(confirming(1))
    wait(45s)
    expect tab.texts(css(".field-error")) == [return_1_waits] and books(museum) == (1_000, 1_000)
  })
}

test "the screen says that a high reading added nothing, until the books are put right"
    with test_tabs {
  play(() => {
    museum = Museum()
    tab = begin_weighing(museum, "1,010")
    tab.click("Record")
    expect weighed(tab).ends_with(
      "That's 10 mg more than it should weigh, and nothing was added. If the original amount is wrong, a manager can still correct it."
    )

    museum.manager.send(losing(museum, 100))
    museum.manager.send(weighing(museum, 905, seen: 900))
    tab.reload()
    expect weighed(tab).ends_with(
      "That's 5 mg more than it should weigh, and nothing was added. Material only comes back by a return, which a curator confirms."
    )

    _ = returned(museum, 5, against: 1)
    tab.reload()
    expect weighed(tab)
      == "Last weighed on Mar 1, 2027, at 905 mg. Recorded by Collections manager."
  })
}

// Each row's name and last weighing, in the list of specimens.
fn dates_on(tab: BrowserTab) -> List<Text> {
  tab.texts(css("tbody td")).chunks(7).map(cells => "{cells[0].cut(' ').0}: {cells[6]}")
}

test "the list of specimens gives each one's last weighing, and is sorted by its date"
    with test_tabs {
  play(() => {
    museum = Museum()
    Museum { manager, ann, .. } = museum
    (moa, _) = (recorded(manager, "Moa", 8), recorded(manager, "Emu", 8))
    manager.send(weighing(museum, 1_000))
    for id in [moa, recorded(manager, "Auk", 8)] {
      wait(24h * 4)
      manager.send(Server.weighings.record(id, Seen.of(8), 8, ""))
    }

    wait(24h)
    manager.send(weighing(museum, 1_000))
    kill()
    start([])
    tab = ann.open_tab("/specimens")
    expect dates_on(tab)
      == ["Auk: Mar 9, 2027", "Dodo: Mar 10, 2027", "Emu: Never", "Moa: Mar 5, 2027"]
    tab.click("Last weighed")
    expect dates_on(tab)
      == ["Moa: Mar 5, 2027", "Auk: Mar 9, 2027", "Dodo: Mar 10, 2027", "Emu: Never"]
    tab.click("Last weighed")
    expect dates_on(tab)
      == ["Dodo: Mar 10, 2027", "Auk: Mar 9, 2027", "Moa: Mar 5, 2027", "Emu: Never"]
  })
}
