// What a person is told if they leave the site in the middle of a change.
import test_tabs { BrowserTab, css }
import server/scenarios { wait }
import ./decisions { backed, remaining }
import ./main { play }
import ./votes { Museum }
import ./requests

with scenarios, test_tabs

// Loads the site afresh. Returns whether the browser asked first, and whether the page then warned.
fn alarms_on_leaving(tab: BrowserTab) -> (Bool, Bool) {
  tab.visit("/decisions")
  (tab.browser_messages().has("Leave site?"), tab.has_text(css("body"), "before you left"))
}

test "leaving with Finalize's question open raises no alarm, and the request still waits" {
  is_together = each(false, true)
  play(() => {
    museum = Museum()
    _ = (backed(museum, 100, votes: 2), backed(museum, 50, votes: 2))
    (path, button) = if is_together {
      (Text("/specimens/{museum.dodo}/finalize"), "Finalize 2 requests")
    } else {
      ("/requests/1", "Finalize")
    }

    tab = museum.manager.open_tab(path)
    tab.click(button)
    expect tab.is_visible("Approve and deduct") and alarms_on_leaving(tab) == (false, false)
    expect museum.ann.send(Server.requests.docket()).waiting.size == 2

    tab.visit(path)
    tab.double_click(button)
    tab.double_click("Approve and deduct")
    wait(45s)
    expect remaining(museum) == if is_together { 850 } else { 900 }
    expect tab.count(css("dialog")) == 0 and not tab.has_text(css("body"), "already been decided")
  })
}
