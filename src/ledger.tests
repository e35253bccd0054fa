import test_tabs { BrowserTab, css }
import server/scenarios { wait }
import ./decisions { backed, finalizing }
import ./main { play }
import ./people { invited }
import ./specimens { recorded }
import ./votes { Museum }

with scenarios

// The ledger on a specimen's screen, as someone who has no buttons sees it.
pub fn lines_on(tab: BrowserTab) -> List<Text> {
  tab.texts(css(".ledger td")).chunks(6).map(cells => cells.join(" | "))
}

test "a specimen's screen has a line for each approval, in the order of their finalizing"
    with test_tabs {
  play(() => {
    museum = Museum()
    _ = (backed(museum, 400, votes: 3), backed(museum, 150.5, votes: 2))
    museum.manager.send(finalizing([2]))
    wait(24h)
    invited("max", :manager).0.send(finalizing([1]))

    tab = museum.cy.open_tab("/specimens/{museum.dodo}")
    expect lines_on(tab) == [
      "1 | Approval Request 2 | Mar 1, 2027 | Collections manager | −150.5 mg | 849.5 mg",
      "2 | Approval Request 1 | Mar 2, 2027 | max | −400 mg | 449.5 mg",
    ]

    tab.visit("/specimens/{recorded(museum.manager, "Auk", 8)}")
    expect tab.is_visible("Nothing has been deducted from this specimen.")
  })
}
