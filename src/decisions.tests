import calls { Edit }
import server/scenarios { kill, start }
import ../share/material { Amount, Mass }
import ./helpers {
  Museum, approve_by, backed, change_amount, declining, described, entered, finalizing, id_of,
  in_favor, invited, question_for, race, recorded, remaining, signed_in, vote, ways_to_decide,
  withdrawing,
}
import ./main { play }
import ./people
import ./requests
import ./specimens
import ./votes

with scenarios

test "a majority can give half, and every curator has to agree to any more" {
  play(() => {
    museum = Museum()
    museum.manager.send(finalizing([backed(museum, 500, votes: 2)]))
    expect museum.manager.send(finalizing([backed(museum, 0.01, votes: 2)])) fails e
      and e.message.ends_with("would leave 499.99 mg, so it needs 3 of 3 votes, and has 2.")

    vote(museum.cy, 2, :approve)
    museum.manager.send(finalizing([2]))
    expect remaining(museum) == 499.99
  })
}

test "of requests that are finalized in one call, each is judged on what the last left" {
  play(() => {
    museum = Museum()
    (divided, unanimous) = (backed(museum, 300, votes: 2), backed(museum, 300, votes: 3))
    expect museum.manager.send(finalizing([unanimous, divided])) fails e
      and e.message.starts_with("Nothing was finalized. Request 1 would leave 400 mg")
    expect museum.manager.send(finalizing([unanimous, unanimous])) fails e and e.kind is :invalid
    expect remaining(museum) == 1_000

    museum.manager.send(finalizing([divided, unanimous]))
    expect remaining(museum) == 400
  })
}

data Race { amount: Amount, votes: Size, approved: Int, left: Mass }

test "when two managers finalize at once, the second is judged on what the first left" {
  case = each(
    Race { amount: 250, votes: 2, approved: 2, left: 500 },
    Race { amount: 300, votes: 2, approved: 1, left: 700 },
    Race { amount: 500, votes: 3, approved: 2, left: 0 },
    Race { amount: 600, votes: 3, approved: 1, left: 400 },
  )

  play(() => {
    (museum, (max, _)) = (Museum(), invited("max", :manager))
    for _ in 1..=2 { _ = backed(museum, case.amount, case.votes) }
    statuses = race(museum.manager.new_call(finalizing([1])), max.new_call(finalizing([2])))
    expect statuses.count(it => it == 200) == case.approved
    expect remaining(museum) == case.left
  })
}

test "of an objection and a finalizing at the same moment, only the first goes through" {
  play(() => {
    museum = Museum()
    Museum { manager, cy, .. } = museum
    number = backed(museum, 900, votes: 3)
    objection = records.Ballot { choice: :oppose, reason: "Wait!" }
    objecting = Server.votes.cast(question_for(cy, number), objection)
    statuses = race(manager.new_call(finalizing([number])), cy.new_call(objecting))
    expect statuses.sorted() == [200, 400]

    is_approved = statuses[0] == 200
    expect remaining(museum) == if is_approved { 100 } else { 1_000 }
    expect cy.send(Server.requests.one(number)).standing.tally.approving
      == if is_approved { 3 } else { 2 }
  })
}

test "a request isn't finalized on a screen that's out of date" {
  play(() => {
    museum = Museum()
    (retracted, edited) = (backed(museum, 10, votes: 2), backed(museum, 10, votes: 2))
    vote(museum.bo, retracted, :oppose)
    expect museum.manager.send(finalizing([retracted])) fails e
      and e.message.ends_with("and has 1.")

    change_amount(museum.manager, edited, 400)
    approve_by([museum.ann, museum.bo], edited)
    expect museum.manager.send(finalizing([edited])) fails e and e.code == "changed_elsewhere"
  })
}

test "a decision stands, whatever happens afterward" {
  play(() => {
    museum = Museum()
    Museum { manager, cy, dodo, .. } = museum
    too_late = Server.votes.cast(question_for(cy, backed(museum, 100, votes: 2)), in_favor)
    manager.send(finalizing([1]))
    as_decided = manager.send(Server.requests.one(1))

    is_decided = "Request 1 has already been decided."
    expect cy.send(too_late) fails e and e.message == is_decided
    expect manager.send(finalizing([1])) fails e and e.message == is_decided
    expect change_amount(manager, 1, 5) fails e and e.message == is_decided
    correction = Edit.of(described("Dodo", 1_000), described("Dodo", 2_000))
    expect manager.send(Server.specimens.update(dodo, correction)) fails e
      and e.message.ends_with("the original amount is fixed.")

    manager.send(finalizing([backed(museum, 900, votes: 3)]))
    manager.send(Server.people.set_disabled(id_of(manager, "ann"), true))
    kill()
    start([])
    expect manager.send(Server.requests.one(1)) == as_decided and remaining(museum) == 0
  })
}

test "nothing is approved while there are no curators" {
  play(() => {
    manager = signed_in("manager")
    number = entered(manager, recorded(manager, "Dodo", 100), 100)
    expect manager.send(finalizing([number])) fails e and e.message.contains("has no curators")
  })
}

test "an approval is deducted once, even if the server crashes or its disk fails" {
  play(() => {
    museum = Museum()
    call = finalizing([backed(museum, 100, votes: 2), backed(museum, 50, votes: 2)])
    retrying = museum.manager.with_header("idempotency-key", "first-try")
    _ = simulate(() => retrying.post_call(call))
    retrying.send(call)
    expect remaining(museum) == 850
  })
}

test "a request is declined only once it can't pass, and that takes no material" {
  play(() => {
    museum = Museum()
    call = declining(backed(museum, 100, votes: 1))
    vote(museum.bo, 1, :oppose)
    expect museum.manager.send(call) fails e and e.message.contains("can still pass")

    vote(museum.cy, 1, :abstain)
    museum.manager.send(call)
    expect museum.ann.send(Server.requests.one(1)).decision?.verdict == :declined
    expect remaining(museum) == 1_000
  })
}

test "a withdrawn request can't be finalized, though it had the votes" {
  play(() => {
    museum = Museum()
    museum.manager.send(withdrawing(backed(museum, 100, votes: 3)))
    expect museum.manager.send(finalizing([1])) fails e
      and e.message.contains("already been decided")
    expect remaining(museum) == 1_000
  })
}

test "only a manager decides a request" {
  play(() => {
    museum = Museum()
    number = backed(museum, 100, votes: 3)
    for other in [museum.ann, invited("olive").0] {
      for call in ways_to_decide(number) {
        expect other.send(call) fails e and e.kind is :forbidden
      }
    }
  })
}
