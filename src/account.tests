import test_tabs { open_tab }
import server/scenarios { anonymous }
import ./helpers { invited, sign_in_by_form, signed_in }
import ./main { play }
import ./people

test "signing in takes the right password, which its owner can change" with scenarios, test_tabs {
  play(() => {
    (_, tab) = (invited("ann"), open_tab("/"))
    sign_in_by_form(tab, "ann", "a-wrong-one")
    expect tab.is_visible("Those details don't match an account.")
    sign_in_by_form(tab, "ann", "a-password")
    tab.visit("/account")
    tab.type("Current password", "a-password")
    tab.type("New password", "another-password")
    tab.click("Change password")
    expect tab.is_visible("Your password has been changed.")
  })
}

test "nobody can sign in until they've accepted an invitation" with scenarios {
  play(() => {
    signed_in("manager").send(Server.people.invite("Ann", "ann@example.com", :curator))
    for email in ["ann@example.com", "stranger@example.com"] {
      expect anonymous().send(Server.account.sign_in(email, "a-password")) fails e
        and e.message == "Those details don't match an account."
    }
  })
}

test "the first manager gives their own name" with scenarios, test_tabs {
  play(() => {
    manager = signed_in("manager")
    tab = manager.open_tab("/account")
    tab.type("Your name", "Mary Anning")
    tab.click("Change name")
    expect manager.send(Server.account.me()).name == "Mary Anning"
  })
}
