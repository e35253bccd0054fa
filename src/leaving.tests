// What a person is told if they leave the site in the middle of a change.
import test_server
import test_tabs { BrowserTab, css }
import server/scenarios { wait }
import ./helpers { Museum, backed, losing, recorded, remaining, returned, with_sample }
import ./main { play }
import ./minutes
import ./requests

with scenarios, test_tabs

// Loads the site afresh. Returns whether the browser asked first, and whether the page then warned.
fn alarms_on_leaving(tab: BrowserTab) -> (Bool, Bool) {
  tab.visit("/decisions")
  (tab.browser_messages().has("Leave site?"), tab.has_text(css("body"), "before you left"))
}

test "leaving with Finalize's question open raises no alarm, and the request still waits" {
  is_together = each(false, true)
  play(() => {
    museum = Museum()
    _ = (backed(museum, 100, votes: 2), backed(museum, 50, votes: 2))
    (path, button) = if is_together {
      (Text("/specimens/{museum.dodo}/finalize"), "Finalize 2 requests")
    } else {
      ("/requests/1", "Finalize")
    }

    tab = museum.manager.open_tab(path)
    tab.click(button)
    expect tab.is_visible("Approve and deduct") and alarms_on_leaving(tab) == (false, false)
    expect museum.ann.send(Server.requests.docket()).waiting.size == 2

    tab.visit(path)
    tab.double_click(button)
    tab.double_click("Approve and deduct")
    wait(45s)
    expect remaining(museum) == if is_together { 850 } else { 900 }
    expect tab.count(css("dialog")) == 0 and not tab.has_text(css("body"), "already been decided")
  })
}

// Every question that the page asks before a change, with the button that agrees to it.
table Question   | yes: Str {
  finalize       | "Approve and deduct"
  together       | "Approve and deduct"
  loss           | "Record and deduct"
  excess         | "Record and deduct"
  weighing       | "Record and deduct"
  confirm_return | "Confirm and add"
  delete         | "Delete specimen"
  role           | "Change role"
  disable        | "Disable"
}

// Request 1 awaits its cut, and 2 and 3 have their votes. Returns a tab with the question open.
fn Question.put(self, museum: Museum) -> BrowserTab {
  _ = (backed(museum, 100, votes: 2), backed(museum, 50, votes: 2))
  dodo = "/specimens/{museum.dodo}"
  if self is :confirm_return {
    museum.manager.send(losing(museum, 10))
    _ = returned(museum, 10, against: 2)
  }

  (path, buttons): (Text, List<Text>) = match self {
    :finalize => ("/requests/2", ["Finalize"])
    :together => ("{dodo}/finalize", ["Finalize 2 requests"])
    :loss => (dodo, ["Record a loss"])
    :excess => ("/requests/1", ["Record the cut"])
    :weighing => (dodo, ["Record a weighing"])
    :confirm_return => (dodo, ["Confirm return 1"])
    :delete => ("/specimens/{recorded(museum.manager, "Auk", 8)}", ["Delete"])
    :role => ("/people", ["Change cy@example.com", "Make observer"])
    :disable => ("/people", ["Change cy@example.com", "Disable account"])
  }

  tab = (if self is :confirm_return { museum.ann } else { museum.manager }).open_tab(path)
  for button in buttons { tab.click(button) }
  if self is :loss | :excess | :weighing {
    tab.type(css("dialog input"), if self is :weighing { "990" } else { "110" })
    tab.type(css("dialog textarea"), "The saw.")
    tab.click("Record")
  }

  expect tab.is_visible(@yes)
  tab
}

fn entry_count(museum: Museum) -> Int { museum.bo.send(Server.minutes.latest(none)).minutes.size }

test "whatever the question, leaving the site only raises an alarm between agreeing and the answer" {
  set_time_limit(2m)
  (question, moment) = (each(Question.all), each("asking", "unanswered", "answered"))
  play(() => {
    museum = with_sample(100)
    tab = question.put(museum)
    earlier = entry_count(museum)
    if moment == "unanswered" { tab.set_network(:lost_request(test_server.every_time)) }
    if moment != "asking" { tab.double_click(question.yes) }

    is_in_doubt = moment == "unanswered"
    expect alarms_on_leaving(tab) == (is_in_doubt, is_in_doubt)
    expect (entry_count(museum) > earlier) == (moment == "answered")
  })
}

test "leaving the site raises no alarm when Finalize asks again after a change" {
  play(() => {
    museum = with_sample(100)
    tab = Question.finalize.put(museum)
    museum.manager.send(losing(museum, 10))
    tab.click("Approve and deduct")
    expect tab.has_text(css("dialog"), "Nothing is approved yet")
    expect alarms_on_leaving(tab) == (false, false)
  })
}
