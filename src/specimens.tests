import test_tabs { css }
import server/scenarios { anonymous }
import ./account { signed_in }
import ./main { play }

with scenarios

test "the register starts empty, and a visitor can't read it" with test_tabs {
  play(() => {
    tab = signed_in("manager").open_tab("/")
    expect tab.has_text(css("main"), "No specimens have been recorded yet.")
    expect anonymous().send(Server.specimens.list()) fails e and e.kind is :signed_out
  })
}
