import calls { ExportCall }
import tasks
import test_tabs
import server/scenarios { TestClient, kill, start }
import ./decisions { backed, finalizing, finalizing_revised, remaining }
import ./ledger { last_minutes, lines_on, losing, score }
import ./main { play }
import ./people { invited }
import ./votes { Museum, give_role, vote }
import ./requests

with scenarios

// The manager enters a return against that line of the dodo's ledger.
pub fn returned(museum: Museum, amount: Amount, against: Int) -> Int {
  museum.manager.send(Server.returns.enter(museum.dodo, against, amount, "Found."))
}

test "a line's returns can't total more than it took, unless some were rejected or withdrawn" {
  play(() => {
    museum = Museum()
    Museum { manager, bo, .. } = museum
    for amount in [Amount(200), 50] { manager.send(losing(museum, amount)) }
    expect returned(museum, 120, against: 1) == 1 and returned(museum, 50, against: 2) == 2
    expect returned(museum, 80.01, against: 1) fails e
      and e.message == "Only 80 mg of that can still be returned."
    for place in [0, 3] {
      expect returned(museum, 1, against: place) fails e and e.kind is :invalid
    }

    (person, call, deed) = each(
      (bo, Server.returns.reject(1, "No."), "bo rejected"),
      (manager, Server.returns.withdraw(1, "No."), "Collections manager withdrew"),
    )

    person.send(call)
    expect returned(museum, 200, against: 1) == 3 and remaining(museum) == 750
    expect last_minutes(bo, 2) == [
      "{deed} return 1, of 120 mg to Dodo, against line 1 of its ledger: No.",
      "Collections manager entered return 3, of 200 mg to Dodo, against line 1 of its ledger: Found.",
    ]
  })
}

test "only a curator rejects a return, only a manager withdraws one, and the first answer is final" {
  play(() => {
    (museum, (olive, _)) = (Museum(), invited("olive"))
    Museum { manager, ann, .. } = museum
    manager.send(losing(museum, 200))
    number = returned(museum, 120, against: 1)
    (rejecting, withdrawing) =
      (Server.returns.reject(number, "No."), Server.returns.withdraw(number, "No."))
    for (person, call) in [(manager, rejecting), (olive, rejecting), (ann, withdrawing)] {
      expect person.send(call) fails e and e.kind is :forbidden
    }

    ann.send(rejecting)
    for (person, call) in [(ann, rejecting), (manager, withdrawing)] {
      expect person.send(call) fails e and e.message == "Return 1 has already been rejected."
    }
  })
}

// The call that confirms a return, from a curator who was told that it eases those requests.
pub fn confirming(number: Int, eased: List<Int> = []) -> ExportCall<()> {
  Server.returns.confirm(Seen.of(Confirmation { number, eased }))
}

test "a return is confirmed once, by a curator who didn't enter it" with test_tabs {
  play(() => {
    (museum, (dee, _), (olive, _)) = (Museum(), invited("dee", :manager), invited("olive"))
    Museum { manager, ann, bo, dodo, .. } = museum
    manager.send(losing(museum, 500))
    call = confirming(dee.send(Server.returns.enter(dodo, 1, 450, "It was 50 mg.")))
    give_role(manager, "dee", :curator)
    expect dee.send(call) fails e and e.message.starts_with("You entered this return")
    for other in [manager, olive] { expect other.send(call) fails e and e.kind is :forbidden }
    expect remaining(museum) == 500

    (curators, first) = ([ann, bo], each(0, 1))
    statuses = simulate(only: [], () => {
      tasks.map([first, 1 - first], i => curators[i].post_call(call).status())
    })

    expect statuses.sorted() == [200, 400] and remaining(museum) == 950
    kill()
    start([])
    winner = if statuses[first] == 200 { "ann" } else { "bo" }
    expect remaining(museum) == 950
      and lines_on(olive.open_tab("/specimens/{dodo}")) == [
        "1 | Loss Dropped. | Mar 1, 2027 | Collections manager | −500 mg | 500 mg",
        "2 | Return It was 50 mg. | Mar 1, 2027 | {winner} | +450 mg | 950 mg",
      ]
  })
}

test "a request that fits again starts its vote afresh" {
  play(() => {
    museum = Museum()
    Museum { manager, ann, .. } = museum
    manager.send(finalizing([backed(museum, 300, votes: 2)]))
    number = backed(museum, 700, votes: 3)
    manager.send(losing(museum, 0.01))
    expect manager.send(finalizing([number])) fails e and e.message.contains("only 699.99 mg left")

    ann.send(confirming(returned(museum, 0.01, against: 2), eased: [number]))
    expect score(museum, number) == (3, 0)
    expect ann.send(Server.minutes.of_request(number, none)).minutes[0].deed
      == "confirmed return 1, so request 2 now fits again, which sets aside any votes on it"
    expect manager.send(finalizing_revised(number)) fails e and e.message.ends_with("and has 0.")
  })
}

test "a return isn't confirmed if it would set aside other votes than its curator was told" {
  play(() => {
    museum = Museum()
    museum.manager.send(losing(museum, 400))
    told = museum.ann.send(Server.returns.to_confirm(returned(museum, 400, against: 1)))
    _ = backed(museum, 200, votes: 2)
    expect museum.ann.send(Server.returns.confirm(Seen.of(told))) fails e
      and e.code == "changed_elsewhere"
    expect remaining(museum) == 600 and score(museum, 1) == (3, 2)
  })
}

test "a bar that a return has lowered is marked as raised if it rises again" {
  play(() => {
    museum = Museum()
    museum.manager.send(losing(museum, 400))
    number = backed(museum, 200, votes: 0)
    museum.ann.send(confirming(returned(museum, 400, against: 1), eased: [number]))
    expect not museum.ann.send(Server.requests.one(number)).is_bar_raised
    museum.manager.send(losing(museum, 350))
    expect museum.ann.send(Server.requests.one(number)).is_bar_raised
  })
}
