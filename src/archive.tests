import test_tabs { css }
import server/scenarios { anonymous, becomes_true, wait }
import ./helpers { Museum, backed, cutting, entered, finalizing, recorded, relabel, withdrawing }
import ./main { play }

with scenarios

// Request 2 and then request 1 are approved together, and 3 is withdrawn a day later. 4 is waiting.
fn with_history() -> Museum {
  museum = Museum()
  (first, second) = (backed(museum, 400, votes: 3), backed(museum, 150.5, votes: 2))
  museum.manager.send(finalizing([second, first]))
  wait(24h)
  number = entered(museum.manager, recorded(museum.manager, "=Auk", 80), 8)
  museum.manager.send(withdrawing(number))
  _ = backed(museum, 1, votes: 0)
  museum
}

test "decisions are listed newest first, each with what it left" with test_tabs {
  play(() => {
    museum = with_history()
    tab = museum.cy.open_tab("/decisions")
    expect tab.texts(css("td:not(:first-child)")).chunks(6).map(cells => cells.join(" | ")) == [
      "=Auk NH =Auk | Mar 2, 2027 | Withdrawn | 0 of 3 | 8 mg | 80 mg",
      "Dodo NH Dodo | Mar 1, 2027 | Approved | 3 of 3 | 400 mg | 449.5 mg",
      "Dodo NH Dodo | Mar 1, 2027 | Approved | 2 of 3 | 150.5 mg | 849.5 mg",
    ]

    tab.visit("/specimens/{museum.dodo}")
    expect tab.texts(css(".decided td:last-child")) == ["449.5 mg", "849.5 mg"]
  })
}

test "the spreadsheet has a row for each decision, runs no formula, and isn't for visitors" {
  play(() => {
    museum = with_history()
    museum.manager.send(cutting(2, 160))
    sheet = museum.cy.get("/decisions.csv").body
    expect sheet.lines()[0].ends_with(",Left (mg),Taken (mg)")
    expect sheet.lines()[1..] == [
      `"3","2027-03-02","Withdrawn","'=Auk","NH =Auk","Dr. Reyes","Leiden","Ancient DNA","8.00","0","3","80.00",""`,
      "1,2027-03-01,Approved,Dodo,NH Dodo,Dr. Reyes,Leiden,Ancient DNA,400.00,3,3,449.50,",
      "2,2027-03-01,Approved,Dodo,NH Dodo,Dr. Reyes,Leiden,Ancient DNA,150.50,2,3,849.50,160.00",
    ]
    expect anonymous().get("/decisions.csv").status() == 401
  })
}

test "a decision keeps its specimen's name and number, and the screens add the present ones"
    with test_tabs {
  play(() => {
    museum = Museum()
    Museum { manager, cy, dodo, .. } = museum
    relabel(manager, dodo, "Dodo", "D 1")
    manager.send(finalizing([backed(museum, 500, votes: 2)]))
    relabel(manager, dodo, "Raphus", "D 9")

    // The apostrophe stops a spreadsheet from taking the number for a date.
    expect cy.get("/decisions.csv").body.lines()[1].contains(`"Approved","Dodo","'D 1",`)

    tab = cy.open_tab("/requests/1")
    expect tab.texts(css("main h1, main hgroup p")) == [
      "500 mg of Dodo",
      "Request 1 · D 1 · entered Mar 1, 2027",
      "The specimen is now Raphus (D 9).",
    ]

    for (path, part) in [(Text("/decisions"), "main"), ("/specimens/{dodo}", ".decided")] {
      tab.visit(path)
      expect tab.texts(css("{part} td:nth-child(2) .titled > *"))
        == ["Dodo", "D 1", "Now Raphus (D 9)"]
    }

    relabel(manager, dodo, "Dodo", "D 1")
    tab.visit("/requests/1")
    expect tab.texts(css("main hgroup p")) == ["Request 1 · D 1 · entered Mar 1, 2027"]
    tab.visit("/decisions")
    expect tab.has_text(css("main"), "D 1") and not tab.has_text(css("main"), "(D 1)")
  })
}

test "a specimen's screen follows a renaming, and its decisions are found by either name"
    with test_tabs {
  play(() => {
    museum = with_history()
    tab = museum.cy.open_tab("/specimens/{museum.dodo}")
    relabel(museum.manager, museum.dodo, "Raphus", "D 9")
    expect becomes_true(15s, () => tab.count(css("small", text: "Now Raphus (D 9)")) == 2)

    tab.visit("/decisions")
    tab.type(css("input[type=search]"), each("raphus", "nh dodo"))
    expect becomes_true(5s, () => tab.texts(css("td:last-child")) == ["449.5 mg", "849.5 mg"])
  })
}
