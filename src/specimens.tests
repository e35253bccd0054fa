import test_tabs { css }
import server/scenarios { anonymous, becomes_true, kill, start }
import ./helpers {
  Museum, backed, changes_direction, described, finalizing, invited, losing, nothing_visible,
  numbered, recorded, relabel, signed_in,
}
import ./main { play }

with scenarios

test "the register starts empty, and a visitor can't read it" with test_tabs {
  play(() => {
    tab = signed_in("manager").open_tab("/specimens")
    expect tab.has_text(css("main"), "No specimens have been recorded yet.")
    expect anonymous().send(Server.specimens.list()) fails e and e.kind is :signed_out
  })
}

test "a manager records a specimen, corrects it and deletes it" with test_tabs {
  play(() => {
    tab = signed_in("manager").open_tab("/specimens")
    tab.click("Record a specimen")
    tab.type("Name", "Dodo skull")
    tab.type("Catalog number", "ZC 11605")
    tab.type("Collection", "Birds")
    tab.type("Usable material (mg)", "1,200.5")
    tab.click("Record")
    expect tab.texts(css("h1")) == ["Dodo skull"] and tab.has_text(css("main"), "1,200.5 mg")

    tab.click("Edit")
    tab.type("Usable material (mg)", "120")
    tab.click("Save")
    expect tab.has_text(css("main"), "120 mg")

    tab.click("Delete")
    tab.click("Delete specimen")
    expect tab.has_text(css("main"), "No specimens have been recorded yet.")
  })
}

test "a mistake in a specimen's form is explained, and nothing is saved" with test_tabs {
  play(() => {
    manager = signed_in("manager")
    _ = recorded(manager, "Dodo", 100)
    tab = manager.open_tab("/specimens")
    tab.click("Record a specimen")
    tab.type("Name", "Great auk")
    tab.type("Catalog number", " nhDODO")
    tab.type(test_tabs.role(:field, "Collection"), "Birds")
    tab.type("Usable material (mg)", "5")
    tab.click("Record")
    expect tab.is_visible("That number belongs to “Dodo”.")

    tab.type("Catalog number", "NH 2")
    for mistake in ["0", "-5", "0.001", "lots"] {
      tab.type("Usable material (mg)", mistake)
      tab.click("Record")
      expect tab.count(css(".field-error")) == 1
    }

    expect manager.send(Server.specimens.list()).size == 1
  })
}

test "one manager can't overwrite or delete another's correction unseen" {
  play(() => {
    (first, (second, _)) = (signed_in("manager"), invited("bo", :manager))
    (id, seen) = (recorded(first, "Dodo", 100), described("Dodo", 100))
    _ = first.send(Server.specimens.update(id, Edit.of(seen, described("Dodo", 90))))
    expect second.send(Server.specimens.update(id, Edit.of(seen, described("Dodo", 80)))) fails e
      and e.code == "changed_elsewhere"
    expect second.send(Server.specimens.delete(id, Seen.of(seen))) fails e
      and e.code == "changed_elsewhere"
  })
}

test "a catalog number that was pasted from a document is still recognized" {
  pasted = each("NH-\u{200b}1204", "NH-1204\u{200e}", "NH-12\u{ad}04", "NH\u{2011}1204")
  play(() => {
    manager = signed_in("manager")
    _ = manager.send(Server.specimens.add(numbered("NH-1204")))
    expect manager.send(Server.specimens.add(numbered(pasted))) fails e
      and e.message == "That number belongs to “Dodo”."
  })
}

test "invisible characters don't give a specimen another's number, or no number at all" {
  play(() => {
    manager = signed_in("manager")
    for number in ["1", "12"] { _ = manager.send(Server.specimens.add(numbered(number))) }
    auk = recorded(manager, "Auk", 8)
    for (number, refusal) in [
      ("1\u{2800}", "That number belongs to “Dodo”."),
      ("\u{202e}21\u{202c}", changes_direction),
      ("\u{2800}", nothing_visible),
    ] {
      expect manager.send(Server.specimens.add(numbered(number))) fails e and e.message == refusal
      expect relabel(manager, auk, "Auk", number) fails e and e.message == refusal
    }
  })
}

test "a number that a specimen gives up once its ledger has a line stays its own" with test_tabs {
  play(() => {
    museum = Museum()
    Museum { manager, dodo, .. } = museum
    relabel(manager, dodo, "Dodo", "D 1")
    manager.send(finalizing([backed(museum, 500, votes: 2)]))
    relabel(manager, dodo, "Raphus", "D 9")
    if each(false, true) {
      kill()
      start([])
    }

    (auk, refusal) = (recorded(manager, "Auk", 8), "That's a former number of “Raphus”.")
    expect manager.send(Server.specimens.add(numbered("d1"))) fails e and e.message == refusal
    expect relabel(manager, auk, "Auk", "D 1") fails e and e.message == refusal
    tab = museum.ann.open_tab("/specimens/{dodo}")
    expect tab.texts(css("main hgroup p")) == ["D 9 · Birds", "Formerly D 1"]

    relabel(manager, dodo, "Raphus", "D 1")
    expect relabel(manager, auk, "Auk", "D 9") fails e and e.message == refusal
    tab.reload()
    expect tab.texts(css("main hgroup p")) == ["D 1 · Birds", "Formerly D 9"]
  })
}

test "former numbers are listed oldest first, and a new spelling isn't a new number" {
  play(() => {
    museum = Museum()
    museum.manager.send(finalizing([backed(museum, 500, votes: 2)]))
    for number in ["Z 1", "z1", "A 2", "B 3", "b3"] {
      scenarios.wait(1s)
      relabel(museum.manager, museum.dodo, "Dodo", number)
    }

    expect museum.ann.send(Server.specimens.one(museum.dodo)).former_numbers
      == ["NH Dodo", "z1", "A 2"]
  })
}

test "a number that's given up while the ledger is empty is free for another specimen" {
  play(() => {
    museum = Museum()
    relabel(museum.manager, museum.dodo, "Dodo", "D 1")
    _ = backed(museum, 500, votes: 2)
    relabel(museum.manager, museum.dodo, "Dodo", "D 2")
    _ = museum.manager.send(Server.specimens.add(numbered("D 1")))
  })
}

test "an edit can still be saved if material is deducted while the amount is being corrected"
    with test_tabs {
  play(() => {
    museum = Museum()
    number = backed(museum, 100, votes: 2)
    tab = museum.manager.open_tab("/specimens/{museum.dodo}")
    tab.click("Edit")
    tab.type("Usable material (mg)", each("900", "", "lots"))
    tab.type("Description (optional)", "From Mauritius.")
    museum.manager.send(each(finalizing([number]), losing(museum, 100)))
    expect becomes_true(15s, () => tab.is_disabled("Usable material (mg)"))

    screen = tab.screen()
    tab.click("Save")
    expect museum.manager.send(Server.specimens.one(museum.dodo)).details
      == SpecimenDetails { ..described("Dodo", 1_000), description: "From Mauritius." }
    expect screen.contains("Material has just been deducted, so the amount stays at 1,000 mg.")
  })
}

test "a specimen's form warns of a change that sets votes aside, and each request's history gives it"
    with test_tabs {
  play(() => {
    museum = Museum()
    _ = (backed(museum, 100, votes: 2), backed(museum, 50, votes: 1))
    tab = museum.manager.open_tab("/specimens/{museum.dodo}")
    tab.click("Edit")
    tab.type("Description (optional)", "From Mauritius.")
    expect tab.count(css("dialog .alert")) == 0

    (field, label) = each(("Name", "D 2 (NH Dodo)"), ("Catalog number", "Dodo (D 2)"))
    tab.type(field, "D 2")
    expect tab.texts(css("dialog .alert"))
      == ["Changing the name or the catalog number sets aside the votes on its waiting requests."]
    tab.type("Usable material (mg)", "900")
    tab.click("Save")
    for number in 1..=2 {
      expect museum.cy.send(Server.minutes.of_request(number, none)).minutes[0].deed
        == "changed Dodo (NH Dodo) to {label} and corrected the original amount, which sets aside any votes on request {number}"
    }
  })
}
