import calls { Seen }
import server/scenarios { TestClient }
import ./account { signed_in }
import ./main { play }
import ./specimens { described, recorded }

with scenarios

pub fn proposed(amount: Amount) -> Proposal {
  Proposal {
    researcher: "Dr. Reyes",
    institution: "Leiden",
    method: "Ancient DNA",
    purpose: "To find its nearest relatives.",
    amount,
  }
}

pub fn entered(manager: TestClient, specimen_id: Str, amount: Amount) -> Int {
  manager.send(Server.requests.enter(specimen_id, proposed(amount)))
}

pub fn change_amount(manager: TestClient, number: Int, amount: Amount) {
  seen = manager.send(Server.requests.one(number)).proposal
  _ = manager.send(Server.requests.revise(number, Edit.of(seen, proposed(amount))))
}

test "one request can't ask for more than remains, though several together may" {
  play(() => {
    manager = signed_in("manager")
    dodo = recorded(manager, "Dodo", 100)
    expect entered(manager, dodo, 100) == 1 and entered(manager, dodo, 60) == 2

    refusal = "That's more than the 100 mg that remains."
    expect entered(manager, dodo, 100.01) fails e and e.message == refusal
    expect change_amount(manager, 2, 101) fails e and e.message == refusal
  })
}

test "a request needs a specimen, which then can't be deleted" {
  play(() => {
    manager = signed_in("manager")
    expect entered(manager, "unicorn", 1) fails e and e.kind is :not_found

    dodo = recorded(manager, "Dodo", 100)
    _ = entered(manager, dodo, 1)
    expect manager.send(Server.specimens.delete(dodo, Seen.of(described("Dodo", 100)))) fails e
      and e.message == "This specimen has requests, so it stays in the register."
  })
}
