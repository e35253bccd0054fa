// README.md's example, step by step. If this has to change, so does that.
import test_tabs { css, open_tab }
import server/scenarios { checkpoint }
import ./helpers { mailed_code, sign_in_by_form }
import ./main { play }

test "the README's example leads from the first sign-in to a raised bar" with scenarios, test_tabs {
  play(() => {
    (office, since) = (open_tab("/"), checkpoint())
    sign_in_by_form(office, "manager", "a-password")

    office.click("People")
    for name in ["Ann", "Bo", "Cy"] {
      office.click("Invite someone")
      office.type("Their name", name)
      office.type("Their email", "{name.lower_ascii()}@example.com")
      office.click("Invite")
    }

    codes = ["ann", "bo"].map(name => mailed_code(name, since))
    office.click("Specimens")
    office.click("Record a specimen")
    office.type("Name", "Dodo")
    office.type("Catalog number", "AV 1")
    office.type("Collection", "Birds")
    office.type("Usable material (mg)", "1000")
    office.click("Record")

    for amount in ["300", "250"] {
      office.click("Enter a request")
      for field in ["Researcher", "Institution", "Purpose", "Method"] { office.type(field, "Any") }
      office.type("Sample (mg)", amount)
      office.click("Put it to the curators")
      expect office.is_visible("Majority: needs 2 of 3, has 0")
      office.click("AV 1")
    }

    for i, name in ["ann", "bo"] {
      tab = open_tab("/reset#{codes[i]}", browser: "private")
      tab.type("Password", "their-password")
      tab.click("Set password")
      tab.click("Sign in with it")
      sign_in_by_form(tab, name, "their-password")
      tab.click("300 mg of Dodo")
      tab.click("Approve")
      tab.type("Your reason", "It's worth it.")
      tab.click("Cast my vote")
    }

    office.click("Requests")
    office.click("300 mg of Dodo")
    office.click("Finalize")
    expect office.has_text(
      css("dialog"),
      "This leaves 700 mg, 70% of the original. Request 2 will then need every curator.",
    )

    office.click("Approve and deduct")
    office.click("Requests")
    expect office.texts(css("[aria-label=Waiting] :is(a, .warning, p)")) == [
      "250 mg of Dodo",
      "Bar raised",
      "Leaves 450 mg, 45% of the original",
      "Unanimity: needs 3 of 3, has 0",
    ]
  })
}
