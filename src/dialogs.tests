// What the dialogs that have a form have in common.
import test_tabs { css }
import server/scenarios
import ./helpers { Museum, entered, last_minutes, losing, returned, vote, with_sample }
import ./main { play }

with scenarios, test_tabs

type Screen = register | specimen | approved_request | blocked_request | people

// Each is opened by a button on a screen, and has its own beside Cancel.
table Form         | screen: Screen    | opener: Str                     | verb: Str {
  new_specimen     | :register         | "Record a specimen"             | "Record"
  edit_specimen    | :specimen         | "Edit"                          | "Save"
  loss             | :specimen         | "Record a loss"                 | "Record"
  weighing         | :specimen         | "Record a weighing"             | "Record"
  cut              | :approved_request | "Record the cut"                | "Record"
  new_return       | :specimen         | "Enter a return against line 2" | "Put it to the curators"
  withdraw_return  | :specimen         | "Withdraw return 1"             | "Withdraw the return"
  reject_return    | :specimen         | "Reject return 1"               | "Reject the return"
  edit_request     | :blocked_request  | "Edit"                          | "Save"
  withdraw_request | :blocked_request  | "Withdraw"                      | "Withdraw request"
  decline_request  | :blocked_request  | "Decline"                       | "Decline request"
  invitation       | :people           | "Invite someone"                | "Invite"
}

test "Cancel closes each dialog, and saves nothing of a form that's been filled in" {
  form = each(Form.all)
  play(() => {
    museum = with_sample(100)
    Museum { manager, ann, bo, dodo, .. } = museum
    manager.send(losing(museum, 50))
    _ = (returned(museum, 10, against: 2), entered(manager, dodo, 10))
    for curator in [ann, bo] { vote(curator, 2, :oppose) }
    earlier = last_minutes(ann, 1)

    tab = (if form is :reject_return { ann } else { manager }).open_tab(match form.screen {
      :register => "/specimens"
      :specimen => "/specimens/{dodo}"
      :approved_request => "/requests/1"
      :blocked_request => "/requests/2"
      :people => "/people"
    })

    tab.click(form.opener)
    labels = tab.texts(css("dialog label:has(input:enabled, textarea)"))
    expect not labels.is_empty()
    for label in labels {
      typed = if label == "Their email" { "di@example.com" } else { "5" }
      tab.type(test_tabs.role(:field, label), typed)
    }

    expect tab.texts(css("dialog footer button")) == ["Cancel", form.verb]
    expect tab.attribute(css("dialog footer button:last-child"), "class")
      == if form is :withdraw_request | :decline_request { "danger" } else { "primary" }
    tab.click("Cancel")
    expect tab.count(css("dialog")) == 0 and last_minutes(ann, 1) == earlier
  })
}
