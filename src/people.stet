// What managers do to other people's accounts. They can demote or disable each other. Nobody can
// change their own, so a manager is always left.
//
// Nothing here sets a password or an address, since whoever can do that can sign in as a curator,
// and vote. People choose their own passwords, by a link that's mailed to them.
import calls
import fields
import server/backend { After, Staff, Tx }
import server/members
import server/password_reset
import ./account
import ./account_mail
import ./minutes
import ./notices
import ./records { UserName }
import ./roles { Role }
import ./state { database, State }

// If the role went to whoever came first, a stranger could take over a new server. If no manager
// can sign in, a new ADMIN_EMAIL adds another, who can then disable the old ones.
pub fn add_first_manager() {
  members.add_admin_from_env_with(
    "ADMIN_EMAIL",
    "ADMIN_PASSWORD",
    database,
    Role.manager.rank,
    (draft, _) => {
      name = placeholder_name(draft.state, draft.tx.members, draft.tx.user_id)
      draft.state.names.insert(draft.tx.user_id, name)
      deed = "was made a collections manager by the server's settings"
      minutes.record(edit draft.state, edit draft.tx, deed)
    },
  )
}

fn placeholder_name(db: State, accounts: members.Members, id: Str) -> UserName {
  claim db.may_take_name(accounts, id, result)

  var name: UserName = "Collections manager", number = 1
  while not db.may_take_name(accounts, id, name) {
    number += 1
    name = "Collections manager {number}"
  }

  name
}

pub data Person {
  key id: Text,
  name: Text,
  email: Text,
  role: Role,
  is_invited: Bool,
  is_disabled: Bool,
  may_change: Bool,
}

pub Person is fields.Fields

export query list(manager: Staff) -> List<Person> {
  database.members().list().items.map(member => Person {
    id: member.id,
    name: database.state().name_of(member.id),
    email: member.name,
    role: roles.with_rank(member.role),
    is_invited: member.invited,
    is_disabled: member.disabled,
    may_change: member.id != manager.id,
  })
}

// Adds a member, and mails them a link. Until they've used it, inviting them again sends a new one.
// Checking the mail settings needs a port, which a transaction can't use. So this returns `After`,
// and Invitation's `save` is the transaction.
export mutation invite(_: Staff, name: UserName, email: Text, role: Role) -> After<Invitation, ()> {
  account_mail.check_can_send()
  After(Invitation { name, email, role })
}

data Invitation { name: UserName, email: Text, role: Role }

Invitation is backend.Change {
  fn save(self, manager: Staff, edit db: State, edit tx: Tx) {
    claim if succeeds {
      after members.set_role(_, changed) returned _ { update_seat(id: changed) returned _ }
    }

    member = password_reset.invite(edit tx, @email, members.as_staff(manager), database)
    was_manager = is_manager(tx, member.id)
    members.set_role(edit tx, member.id, @role.rank, members.as_staff(manager), database)
    if not db.may_take_name(tx.members, member.id, @name) {
      fail calls.invalid(account.why_not_named(@name), field: "name")
    }

    // An invitee may already be in the minutes and on roll calls, under the earlier name.
    if db.names.get(member.id) is some(earlier) and earlier != @name {
      minutes.record(edit db, edit tx, "changed {earlier}'s name to {@name}")
    }

    db.names.put(member.id, @name)
    follow_account(edit db, edit tx, member.id, was_manager)
  }
}

// Removes someone who hasn't accepted, which ends their link and frees their address. Their name
// stays, since they may have counted as a curator in a decision.
export mutation withdraw(manager: Staff, edit db: State, edit tx: Tx, id: Text) {
  claim after members.withdraw_invitation(_, changed) returned _ {
    update_seat(id: changed) returned _
  }

  was_manager = is_manager(tx, id)
  members.withdraw_invitation(edit tx, id, members.as_staff(manager), database)
  follow_account(edit db, edit tx, id, was_manager)
}

export mutation set_role(manager: Staff, edit db: State, edit tx: Tx, id: Text, role: Role) {
  claim after members.set_role(_, changed) returned _ { update_seat(id: changed) returned _ }

  was_manager = is_manager(tx, id)
  members.set_role(edit tx, id, role.rank, members.as_staff(manager), database)
  follow_account(edit db, edit tx, id, was_manager)
}

// For someone who has left. They're signed out and can't sign in, and their rows stay.
export mutation set_disabled(
  manager: Staff,
  edit db: State,
  edit tx: Tx,
  id: Text,
  is_disabled: Bool,
) {
  claim after members.disable(_, changed) returned _ { update_seat(id: changed) returned _ }
  claim after members.enable(_, changed) returned _ { update_seat(id: changed) returned _ }

  was_manager = is_manager(tx, id)
  if is_disabled {
    members.disable(edit tx, id, members.as_staff(manager), database)
  } else {
    members.enable(edit tx, id, members.as_staff(manager), database)
  }

  follow_account(edit db, edit tx, id, was_manager)
}

// An invitee counts, and someone who is disabled doesn't.
fn is_manager(tx: Tx, id: Str) -> Bool {
  tx.members.get(id) is some(member) and member.role >= Role.manager.rank and not member.disabled
}

// Brings the committee and the minutes into line with an account that has just changed.
fn follow_account(edit db: State, edit tx: Tx, id: Str, was_manager: Bool) {
  update_seat(edit db, edit tx, id)
  if is_manager(tx, id) == was_manager { return }
  if was_manager {
    minutes.record(edit db, edit tx, "removed {db.name_of(id)} as a collections manager")
  } else {
    minutes.record(edit db, edit tx, "made {db.name_of(id)} a collections manager")
  }
}

fn update_seat(edit db: State, edit tx: Tx, id: Str) {
  claim if succeeds { db.seat_matches(tx.members, id) }

  should_sit = tx.members.get(id) is some(member) and state.is_active_curator(member)
  if should_sit == db.curators.has(id) { return }
  if should_sit {
    db.curators.insert(id, tx.now)
    minutes.record(edit db, edit tx, "added {db.name_of(id)} to the committee")
  } else {
    db.curators.remove(id)
    minutes.record(edit db, edit tx, "removed {db.name_of(id)} from the committee")
    if tx.members.get(id) is some(member) and not member.invited {
      notices.tell_of_removal(edit tx, id)
    }
  }
}
