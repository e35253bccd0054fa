import server/scenarios
import ./decisions { remaining }
import ./ledger { last_minutes, losing }
import ./main { play }
import ./people { invited }
import ./votes { Museum }

with scenarios

// The manager enters a return against that line of the dodo's ledger.
pub fn returned(museum: Museum, amount: Amount, against: Int) -> Int {
  museum.manager.send(Server.returns.enter(museum.dodo, against, amount, "Found."))
}

test "a line's returns can't total more than it took, unless some were rejected or withdrawn" {
  play(() => {
    museum = Museum()
    Museum { manager, bo, .. } = museum
    for amount in [Amount(200), 50] { manager.send(losing(museum, amount)) }
    expect returned(museum, 120, against: 1) == 1 and returned(museum, 50, against: 2) == 2
    expect returned(museum, 80.01, against: 1) fails e
      and e.message == "Only 80 mg of that can still be returned."
    for place in [0, 3] {
      expect returned(museum, 1, against: place) fails e and e.kind is :invalid
    }

    (person, call, deed) = each(
      (bo, Server.returns.reject(1, "No."), "bo rejected"),
      (manager, Server.returns.withdraw(1, "No."), "Collections manager withdrew"),
    )

    person.send(call)
    expect returned(museum, 200, against: 1) == 3 and remaining(museum) == 750
    expect last_minutes(bo, 2) == [
      "{deed} return 1, of 120 mg to Dodo, against line 1 of its ledger: No.",
      "Collections manager entered return 3, of 200 mg to Dodo, against line 1 of its ledger: Found.",
    ]
  })
}

test "only a curator rejects a return, only a manager withdraws one, and the first answer is final" {
  play(() => {
    (museum, (olive, _)) = (Museum(), invited("olive"))
    Museum { manager, ann, .. } = museum
    manager.send(losing(museum, 200))
    number = returned(museum, 120, against: 1)
    (rejecting, withdrawing) =
      (Server.returns.reject(number, "No."), Server.returns.withdraw(number, "No."))
    for (person, call) in [(manager, rejecting), (olive, rejecting), (ann, withdrawing)] {
      expect person.send(call) fails e and e.kind is :forbidden
    }

    ann.send(rejecting)
    for (person, call) in [(ann, rejecting), (manager, withdrawing)] {
      expect person.send(call) fails e and e.message == "Return 1 has already been rejected."
    }
  })
}
