import calls { Edit }
import test_tabs { css }
import server/saved_state
import server/scenarios { anonymous, checkpoint, wait }
import ./account
import ./helpers {
  Museum, changes_direction, id_of, invited, mailed_code, nothing_visible, race, rename, signed_in,
}
import ./main { play }
import ./people
import ./reset

test "a manager invites a curator, makes them an observer, and disables them"
    with scenarios, test_tabs {
  play(() => {
    (office, since) = (signed_in("manager").open_tab("/"), checkpoint())
    office.click("People")
    office.click("Invite someone")
    office.type("Their name", "Ann")
    office.type("Their email", "ann@example.com")
    office.click("Invite")
    anonymous().send(Server.reset.set_password(mailed_code("ann", since), "a-password"))

    ann = signed_in("ann")
    expect ann.send(Server.account.me()).may_vote
    office.click("Change ann@example.com")
    office.click("Make observer")
    expect office.has_text(
      css("dialog"),
      "They keep a seat on each waiting request that they opposed",
    )
    office.click("Change role")
    expect not ann.send(Server.account.me()).may_vote

    office.click("Change ann@example.com")
    office.click("Disable account")
    office.click("Disable")
    expect ann.send(Server.account.me()) fails e and e.kind is :signed_out
  })
}

test "only a manager sees or changes anyone's account" with scenarios {
  play(() => {
    ((ann, ann_id), (_, bo_id)) = (invited("ann", each(:observer, :curator)), invited("bo"))
    expect ann.send(Server.people.list()) fails e and e.kind is :forbidden
    for call in [
      Server.people.invite("cy", "cy@example.com", :observer),
      Server.people.set_role(ann_id, :manager),
      Server.people.set_role(bo_id, :curator),
      Server.people.set_disabled(bo_id, true),
      Server.people.withdraw(bo_id),
    ] {
      expect ann.send(call) fails e and e.kind is :forbidden
    }
  })
}

test "a manager can disable another, even the first, but not change themselves" with scenarios {
  play(() => {
    ((ann, ann_id), first) = (invited("ann", :manager), signed_in("manager"))
    ann.send(Server.people.set_disabled(id_of(ann, "manager"), true))
    expect first.send(Server.people.list()) fails e and e.kind is :signed_out
    expect ann.send(Server.people.set_disabled(ann_id, true)) fails e and e.kind is :forbidden
    expect ann.send(Server.people.set_role(ann_id, :curator)) fails e and e.kind is :forbidden
  })
}

test "when two managers remove each other at the same moment, one is left" with scenarios {
  play(() => {
    ((ann, ann_id), first) = (invited("ann", :manager), signed_in("manager"))
    first_id = id_of(ann, "manager")
    removal =
      each(Server.people.set_role(first_id, :curator), Server.people.set_disabled(first_id, true))
    statuses = race(first.new_call(Server.people.set_role(ann_id, :curator)), ann.new_call(removal))
    have_won = statuses.map(it => it == 200)
    expect have_won[0] != have_won[1]
    expect [first, ann].map(it => it.post_call(Server.people.list()).status() == 200) == have_won
  })
}

// Adding the first manager is the one way to give a role that doesn't go on to move a seat.
test "starting with a curator's address as ADMIN_EMAIL doesn't make a manager who votes"
    with scenarios {
  play(() => {
    (ann, _) = invited("ann", :curator)
    scenarios.kill()
    scenarios.start(["ADMIN_EMAIL=ann@example.com"])
    me = ann.send(Server.account.me())
    expect me.may_vote and not me.may_manage
  })
}

// ## Names

const name_in_use = "Someone else has that name."

test "nobody is given a name that another account has, even a disabled one" with scenarios {
  play(() => {
    Museum { manager, bo, .. } = Museum()
    manager.send(Server.people.set_disabled(id_of(manager, "cy"), true))
    wait(1m)
    since = checkpoint()
    expect manager.send(Server.people.invite("Cy", "new@example.com", :curator)) fails e
      and e.message == name_in_use
    wait(1m)
    expect since.outgoing_calls("MAIL new@example.com").is_empty()
    expect manager.send(Server.people.list()).size == 4

    for name in [" ANN ", "a\u{200b}nn", "cy"] {
      expect rename(bo, name) fails e and e.message == name_in_use
    }

    rename(bo, "BO")
    expect bo.send(Server.account.me()).name == "BO"
  })
}

test "invisible characters don't give anyone a colleague's name, or no name at all" with scenarios {
  play(() => {
    Museum { manager, ann, bo, .. } = Museum()
    rename(ann, "Ann")
    for (name, refusal) in [
      ("\u{202e}nnA\u{202c}", changes_direction),
      ("\u{202e}Bob", changes_direction),
      ("\u{202e}bo", changes_direction),
      ("Ann\u{2800}", name_in_use),
      ("\u{2800}", nothing_visible),
      ("\u{3164}", nothing_visible),
    ] {
      expect rename(bo, name) fails e and e.message == refusal
      expect manager.send(Server.people.invite(name, "new@example.com", :curator)) fails e
        and e.message == refusal
    }

    for i, name in ["Zoë", "نور", "李娜"] {
      rename(bo, name)
      rename(bo, "bo")
      manager.send(Server.people.invite(name, "new{i}@example.com", :curator))
    }
  })
}

test "an invitee holds their name until their invitation is withdrawn" with scenarios, test_tabs {
  play(() => {
    manager = signed_in("manager")
    for name in ["Di", "DI"] {
      manager.send(Server.people.invite(name, "typo@example.com", :curator))
    }

    tab = manager.open_tab("/account")
    tab.type("Your name", "di")
    tab.click("Change name")
    expect tab.is_visible(name_in_use)

    tab.visit("/people")
    tab.click("Invite someone")
    tab.type("Their name", "Di")
    tab.type("Their email", "di@example.com")
    tab.click("Invite")
    expect tab.texts(css(".field-error")) == [name_in_use]
    manager.send(Server.people.withdraw(id_of(manager, "typo")))
    tab.click("Invite")
    expect manager.send(Server.people.list()).map(it => it.email).sorted()
      == ["di@example.com", "manager@example.com"]
  })
}

test "of two who take one name at the same moment, only the first gets it" with scenarios {
  play(() => {
    renamings = ["ann", "bo"].map(name => {
      invited(name, :curator).0.new_call(Server.account.rename(Edit.of(name, "Eve")))
    })

    expect race(renamings[0], renamings[1]).sorted() == [200, 400]
  })
}

test "two accounts that already share a name can each keep it" {
  var db = State {}, tx = saved_state.fake_tx("", Moment.epoch())
  for email in ["ann@example.com", "amy@example.com"] {
    db.names.insert(members.add_account(edit tx, email, members.no_password(), database).id, "Ann")
  }

  expect db.names.all().keys().all(id => db.may_take_name(tx.members, id, "ANN"))
  expect not db.may_take_name(tx.members, "a newcomer", "ANN")
}

test "a manager whom the settings add isn't given the last one's name" with scenarios {
  play(() => {
    expect signed_in("manager").send(Server.account.me()).name == "Collections manager"
    scenarios.kill()
    scenarios.start(["ADMIN_EMAIL=new@example.com"])
    expect signed_in("new").send(Server.account.me()).name == "Collections manager 2"
  })
}
