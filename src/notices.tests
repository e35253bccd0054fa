import server/scenarios { Checkpoint, checkpoint, kill, last_as_reply, set_peer, start, wait }
import ../share/material { Amount, Mass }
import ./helpers {
  Museum, amend, approve_by, backed, change_amount, confirming, cutting, entered, finalizing,
  give_role, id_of, invited, losing, returned, signed_in, subjects_to, vote, weighing, with_sample,
  withdrawing,
}
import ./main { play }
import ./people
import ./returns

with scenarios

fn mail_counts(since: Checkpoint) -> List<Int> {
  wait(1m)
  ["ann", "bo", "cy", "olive"].map(
    name => Int(since.outgoing_calls("MAIL {name}@example.com").size)
  )
}

test "the curators are mailed when a request is entered or changed" {
  play(() => {
    (museum, _) = (Museum(), invited("olive"))
    since = checkpoint()
    number = entered(museum.manager, museum.dodo, 300)
    expect mail_counts(since) == [1, 1, 1, 0]
    change_amount(museum.manager, number, 200)
    expect mail_counts(since) == [2, 2, 2, 0]
    amend(museum.manager, museum.dodo, it => { it.name = "Solitaire" })
    expect mail_counts(since) == [3, 3, 3, 0]
  })
}

test "when the bar rises, those who haven't approved are told what it now takes" {
  play(() => {
    Museum { manager, ann, bo, dodo, .. } = Museum()
    for _ in 0..2 { approve_by([ann, bo], entered(manager, dodo, 300)) }
    wait(1m)
    since = checkpoint()
    manager.send(finalizing([1]))
    expect mail_counts(since) == [0, 0, 1, 0]
    expect last_as_reply(since.outgoing_calls("MAIL cy@example.com")).body.lines() == [
      "Request 2 asks for a sample of 300 mg.",
      "That leaves 40% of the original, and needs 3 of 3 votes.",
      "",
      "https://app.example/requests/2",
    ]
  })
}

test "a weighing only sends mail if its loss raises a bar" {
  play(() => {
    museum = Museum()
    _ = backed(museum, 500, votes: 2)
    wait(1m)
    since = checkpoint()
    for reading in [Mass(1_000), 1_010] { museum.manager.send(weighing(museum, reading)) }
    expect mail_counts(since) == [0, 0, 0, 0]
    museum.manager.send(weighing(museum, 999.99))
    expect mail_counts(since) == [0, 0, 1, 0]
    expect last_as_reply(since.outgoing_calls("MAIL cy@example.com")).body.lines()[1]
      == "That leaves 49.9% of the original, and needs 3 of 3 votes."
  })
}

test "a loss only sends mail about a request whose bar it raises" {
  play(() => {
    museum = Museum()
    _ = (backed(museum, 300, votes: 2), backed(museum, 10, votes: 0))
    wait(1m)
    since = checkpoint()
    museum.manager.send(losing(museum, 300))
    expect mail_counts(since) == [0, 0, 1, 0]
    expect last_as_reply(since.outgoing_calls("MAIL cy@example.com")).body.lines()[1]
      == "That leaves 40% of the original, and needs 3 of 3 votes."
  })
}

test "the curators are mailed when a return waits" {
  play(() => {
    (museum, _) = (Museum(), invited("olive"))
    museum.manager.send(losing(museum, 300))
    since = checkpoint()
    _ = returned(museum, 12.5, against: 1)
    expect mail_counts(since) == [1, 1, 1, 0]
    expect last_as_reply(since.outgoing_calls("MAIL cy@example.com")).body.lines() == [
      "Return 1 would put 12.5 mg back on a specimen, which can lower the bar on its requests.",
      "It changes nothing until one curator confirms it, and any curator can reject it.",
      "",
      "https://app.example/specimens/{museum.dodo}",
    ]
  })
}

test "the committee is asked again about a request whose votes a return sets aside" {
  play(() => {
    museum = Museum()
    museum.manager.send(losing(museum, 400))
    _ = (
      backed(museum, 200, votes: 2),
      backed(museum, 10, votes: 0),
      returned(museum, 400, against: 1),
    )
    wait(1m)
    since = checkpoint()
    museum.ann.send(confirming(1, eased: [1]))
    expect mail_counts(since) == [1, 1, 1, 0]
    expect last_as_reply(since.outgoing_calls("MAIL ann@example.com")).body.lines()[1]
      == "That leaves 80% of the original, and needs 2 of 3 votes."
  })
}

test "the curators are mailed about an excess, any bar that it raises, and a shortfall's return" {
  (amount, counts, first_line) = each(
    (Mass(100), [0, 0, 0, 0], ""),
    (Mass(110), [1, 1, 1, 0], "Request 1 was approved for 100 mg, and 110 mg came off."),
    (Mass(130), [1, 1, 2, 0], "Request 1 was approved for 100 mg, and 130 mg came off."),
    (Mass(90), [1, 1, 1, 0], "Return 1 would put 10 mg back on a specimen"),
  )

  play(() => {
    museum = Museum()
    museum.manager.send(finalizing([backed(museum, 100, votes: 2)]))
    _ = backed(museum, 390, votes: 2)
    wait(1m)
    since = checkpoint()
    museum.manager.send(cutting(1, amount))
    expect mail_counts(since) == counts
    for mail in since.outgoing_calls("MAIL ann@example.com") {
      expect last_as_reply([mail]).body.starts_with(first_line)
    }
  })
}

test "a curator who is taken off is mailed once, even if they're disabled or seated again" {
  play(() => {
    (museum, (_, olive_id)) = (Museum(), invited("olive"))
    Museum { manager, bo, cy, dodo, .. } = museum
    vote(bo, entered(manager, dodo, 1_000), :oppose)
    vote(cy, 1, :abstain)
    wait(1m)
    since = checkpoint()
    give_role(manager, "bo", each(:observer, :manager))
    for id in [id_of(manager, "cy"), olive_id] {
      manager.send(Server.people.set_disabled(id, true))
    }

    give_role(manager, "cy", :observer)
    give_role(manager, "bo", :curator)
    expect mail_counts(since) == [0, 1, 1, 0]
    expect last_as_reply(since.outgoing_calls("MAIL cy@example.com")).body.lines() == [
      "A collections manager took you off the committee.",
      "You keep a seat on any waiting request where your latest vote opposes or abstains.",
      "",
      "https://app.example/minutes",
    ]

    // A seat that's kept has no vote to ask for.
    change_amount(manager, 1, 900)
    expect mail_counts(since) == [1, 2, 1, 0]
  })
}

test "a curator who never accepted their invitation isn't mailed about being taken off" {
  play(() => {
    manager = signed_in("manager")
    manager.send(Server.people.invite("cy", "cy@example.com", :curator))
    wait(1m)
    (id, since) = (id_of(manager, "cy"), checkpoint())
    (removal, new_invitations) = each(
      (Server.people.set_role(id, :observer), 0),
      (Server.people.set_disabled(id, true), 0),
      (Server.people.withdraw(id), 0),
      (Server.people.invite("cy", "cy@example.com", :observer), 1),
    )

    manager.send(removal)
    expect mail_counts(since) == [0, 0, new_invitations, 0]
  })
}

// Leaves mail of every kind in the queues, some of which is no longer called for.
fn queue_mail_in_outage() {
  museum = with_sample(100)
  manager = museum.manager
  wait(1m)
  set_peer("smtp", :down)
  manager.send(cutting(1, 130))
  for amount in [Amount(50), 60] { _ = entered(manager, museum.dodo, amount) }
  manager.send(withdrawing(3))
  for _ in 1..=2 { _ = returned(museum, 10, against: 1) }
  manager.send(Server.returns.withdraw(2, "No."))
  give_role(manager, "cy", :observer)
  wait(1m)
}

test "mail that's queued in an outage goes after a restart, if it's still called for" {
  play(() => {
    queue_mail_in_outage()
    kill()
    set_peer("smtp", :ok)
    since = checkpoint()
    start([])
    wait(1h)
    for name in ["ann", "bo"] {
      expect subjects_to(name, since) == [
        "Request 1 was cut beyond its approval",
        "Request 2 needs your vote",
        "Return 1 is waiting for a curator",
      ]
    }

    expect subjects_to("cy", since) == ["You were taken off the committee"]
  })
}
