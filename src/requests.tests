import calls { Seen }
import random
import test_tabs { BrowserTab, css }
import server/scenarios
import ./helpers {
  Museum, backed, change_amount, described, entered, invited, numbered, recorded, signed_in,
}
import ./ledger
import ./main { play }
import ./records { SpecimenDetails }
import ./returns
import ./specimens

with scenarios

test "one request can't ask for more than remains, though several together may" {
  play(() => {
    manager = signed_in("manager")
    dodo = recorded(manager, "Dodo", 100)
    expect entered(manager, dodo, 100) == 1 and entered(manager, dodo, 60) == 2

    refusal = "That's more than the 100 mg that remains."
    expect entered(manager, dodo, 100.01) fails e and e.message == refusal
    expect change_amount(manager, 2, 101) fails e and e.message == refusal
  })
}

test "a request needs a specimen, which then can't be deleted" {
  play(() => {
    manager = signed_in("manager")
    expect entered(manager, "unicorn", 1) fails e and e.kind is :not_found

    dodo = recorded(manager, "Dodo", 100)
    _ = entered(manager, dodo, 1)
    expect manager.send(Server.specimens.delete(dodo, Seen.of(described("Dodo", 100)))) fails e
      and e.message == "This specimen has requests, so it stays in the register."
  })
}

// ## Through the page

test "each request shows what it would leave, and the votes that calls for" with test_tabs {
  play(() => {
    manager = signed_in("manager")
    for name in ["ann", "bo", "cy", "di"] { _ = invited(name, :curator) }
    dodo = recorded(manager, "Dodo", 1_000)
    _ = entered(manager, dodo, 500)
    _ = entered(manager, recorded(manager, "Auk", 8), 8)
    _ = entered(manager, dodo, 500.01)

    tab = invited("olive").0.open_tab("/")
    expect tab.texts(css(".rule dt")) == ["Majority, 3 of 4", "Unanimity, 4 of 4"]
    expect tab.texts(css(".people p")) == ["ann", "bo", "cy", "di"]
    expect tab.texts(css(".request a, .request p")) == [
      "500 mg of Dodo",
      "Leaves 500 mg, 50% of the original",
      "Majority: needs 3 of 4, has 0",
      "8 mg of Auk",
      "Takes the last of the specimen",
      "Unanimity: needs 4 of 4, has 0",
      "500.01 mg of Dodo",
      "Leaves 499.99 mg, 49.9% of the original",
      "Unanimity: needs 4 of 4, has 0",
    ]

    tab.click("500.01 mg of Dodo")
    expect tab.texts(css(".stats dd"))
      == ["1,000 mg", "1,000 mg", "100%", "500.01 mg", "499.99 mg", "49.9%"]
    tab.click("NH Dodo")
    expect tab.texts(css(".stats dd"))
      == ["1,000 mg", "1,000 mg", "100%", "500 mg", "1,000.01 mg", "More than remains"]
    expect tab.texts(css(".request a")) == ["500 mg of Dodo", "500.01 mg of Dodo"]
  })
}

test "a manager sees what a request would take while entering it, and then edits it"
    with test_tabs {
  play(() => {
    manager = signed_in("manager")
    for name in ["ann", "bo", "cy"] { _ = invited(name, :curator) }
    _ = (recorded(manager, "Auk", 8), recorded(manager, "Dodo", 200))

    tab = manager.open_tab("/")
    tab.click("Enter a request")
    tab.press_in("Specimen", "enter")
    for field in ["Researcher", "Institution", "Purpose", "Method"] { tab.type(field, "A {field}") }
    tab.click("Choose another")
    tab.type("Specimen", "dod")
    tab.press("enter")
    tab.type("Sample (mg)", "201")
    tab.click("Put it to the curators")
    expect tab.is_visible("That's more than the 200 mg that remains.")

    tab.type("Sample (mg)", "150")
    expect tab.texts(css(".measures p"))
      == ["Leaves 50 mg, 25% of the original", "Unanimity: needs 3 of 3, has 0"]
    tab.set_network(each(:ok, :lost_reply(1)))
    tab.click("Put it to the curators")
    expect scenarios.becomes_true(45s, () => tab.is_visible("150 mg of Dodo"))
    expect manager.send(Server.requests.docket()).waiting.size == 1

    tab.click("Edit")
    tab.type("Sample (mg)", "20")
    tab.click("Save")
    expect tab.is_visible("20 mg of Dodo") and tab.is_visible("Majority: needs 2 of 3, has 0")
  })
}

// Records an ammonite under each number, in that order, and opens the form for a request.
fn picker_for(numbers: [Text]) -> BrowserTab {
  manager = signed_in("manager")
  for number in numbers {
    _ = manager.send(Server.specimens.add(SpecimenDetails { ..numbered(number), name: "Ammonite" }))
  }

  manager.open_tab("/new-request")
}

// The catalog numbers that the form offers, or that of the specimen which has been chosen.
fn numbers_on(tab: BrowserTab) -> List<Text> {
  tab.texts(css(".titled small")).map(it => Text(it.cut_text(" · ").0))
}

test "a specimen whose whole number is typed comes first, and a list that's cut short says so"
    with test_tabs {
  play(() => {
    tab = picker_for(List.filled_by(50, i => "A {101 + i}") + ["A 1"])
    for typed in ["A 1", "a1", "A 1 "] {
      tab.type("Specimen", typed)
      expect numbers_on(tab).first() == "A 1"
      tab.press("enter")
      expect numbers_on(tab) == ["A 1"] and tab.is_visible("Put it to the curators")
      tab.click("Choose another")
    }

    tab.type("Specimen", "Ammonite")
    expect numbers_on(tab).size == 50
    expect tab.texts(css(".entry > .muted"))
      == ["Only 50 of 51 matches are listed. Type more of the name, or the whole catalog number."]
    tab.type("Specimen", "A 15")
    expect numbers_on(tab) == ["A 150"] and not tab.has_text(css(".entry"), "are listed")
  })
}

test "in any register, a whole number picks its specimen, and no match is left out unsaid" (
  seed: u32,
) with test_tabs {
  play(() => {
    // The short numbers are inside the longer ones.
    var rng = random.new(seed), numbers: List<Text> = ["A-1", "A-10", "A-11", "BA-1", "1"]
    numbers += List.filled_by(43 + rng.below(12), i => "A-{100 + i}")
    rng.shuffle(edit numbers)
    tab = picker_for(numbers)
    for _ in 0..3 {
      number = rng.choice(numbers.filter(it => it.size < 5)) else panic("some are short")
      dash = ["-", " - ", "\u{2011}", "-\u{200b}"][rng.below(4)]
      tab.type("Specimen", number.lower_ascii().replace("-", dash))
      tab.press("enter")
      expect numbers_on(tab) == [number]
      tab.click("Choose another")
    }

    for typed in ["", "A-1", "A-10", "1", "monite A"] {
      tab.type("Specimen", typed)
      (matches, listed) = (numbers.filter(it => "Ammonite {it}".contains(typed)), numbers_on(tab))
      expect Set.of(listed).size == listed.size and listed.all(it => matches.has(it))
      expect tab.has_text(css(".entry"), "Only {listed.size} of {matches.size} matches")
        == (listed.size < matches.size)
    }
  })
}

test "a request that's still open can only be withdrawn, and that takes a reason" with test_tabs {
  play(() => {
    museum = Museum()
    tab = museum.manager.open_tab("/requests/{backed(museum, 100, votes: 1)}")
    expect not tab.is_visible("Finalize") and not tab.is_visible("Decline")
    tab.click("Withdraw")
    tab.click("Withdraw request")
    expect tab.is_visible("Say why, in up to 2,000 characters.")
    tab.type("Reason", "The grant fell through.")
    tab.click("Withdraw request")

    later = museum.cy.open_tab("/requests/1")
    expect later.is_visible("The grant fell through.") and not later.is_visible("Cast my vote")
  })
}

test "the largest amounts and a long name fit on a phone" with test_tabs {
  play(() => {
    manager = Museum().manager
    id = recorded(manager, "W".repeat(37), 1_000_000_000_000)
    tab = manager.open_tab("/requests/{entered(manager, id, 499_999_999_999.99)}")
    expect tab.texts(css(".stats dd"))[4..] == ["500,000,000,000.01 mg", "50%"]
    manager.send(Server.ledger.record_loss(id, 999_999_999_999.99, "W".repeat(2_000)))
    _ = manager.send(Server.returns.enter(id, 1, 999_999_999_999.99, "W".repeat(2_000)))
    tab.resize(360, 740)
    for path in [Text("/"), "/requests/1", "/specimens", "/specimens/{id}", "/minutes"] {
      tab.visit(path)
      expect not tab.overflows_horizontally(css("main"))
    }
  })
}
