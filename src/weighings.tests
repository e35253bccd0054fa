import calls { ExportCall }
import json
import tasks
import server/scenarios { TestClient }
import ../share/material { Amount }
import ./decisions { backed, finalizing, remaining }
import ./ledger { ShownLine, last_minutes, losing, score }
import ./main { play }
import ./people { invited }
import ./returns { confirming, returned }
import ./samples { cutting, with_sample }
import ./specimens { amend, described }
import ./votes { Museum }

with scenarios

pub fn weighing(
  museum: Museum,
  reading: Mass,
  seen: Milligrams = 1_000,
  note: Remarks = "",
) -> ExportCall<()> {
  Server.weighings.record(museum.dodo, Seen.of(seen), reading, note)
}

// What remains of the dodo, and what it should weigh.
fn books(museum: Museum) -> (Mass, Milligrams) {
  (remaining(museum), museum.cy.send(Server.ledger.of_specimen(museum.dodo)).should_weigh)
}

fn lines(museum: Museum) -> List<ShownLine> {
  museum.cy.send(Server.ledger.of_specimen(museum.dodo)).lines
}

test "a weighing that agrees is minuted, and leaves the specimen free to correct or delete" {
  play(() => {
    museum = Museum()
    Museum { manager, ann, dodo, .. } = museum
    manager.send(weighing(museum, 1_000))
    expect lines(museum).is_empty()
    expect last_minutes(ann, 1) == [
      "Collections manager recorded a weighing of 1,000 mg for Dodo, which should have weighed 1,000 mg",
    ]

    amend(manager, dodo, it => { it.original = 2_000 })
    expect books(museum) == (2_000, 2_000)
    manager.send(Server.specimens.delete(dodo, Seen.of(described("Dodo", 2_000))))
    expect ann.send(Server.specimens.list()).is_empty()
  })
}

test "a low reading is a loss like any other, and is deducted once" {
  play(() => {
    museum = Museum()
    Museum { manager, ann, dodo, .. } = museum
    manager.send(weighing(museum, 985.5, note: "Stocktaking"))
    expect amend(manager, dodo, it => { it.original = 2_000 }) fails e
      and e.message.ends_with("the original amount is fixed.")

    manager.send(weighing(museum, 985.5, seen: 985.5))
    expect lines(museum).map(it => (it.kind, it.amount, it.reading, copy it.reason))
      == [(:loss, 14.5, 985.5, "Stocktaking")]
    expect books(museum) == (985.5, 985.5)
    expect last_minutes(ann, 3) == [
      "Collections manager recorded a weighing of 985.5 mg for Dodo, which should have weighed 1,000 mg: Stocktaking",
      "Collections manager recorded a loss of 14.5 mg, leaving 985.5 mg of Dodo: Stocktaking",
      "Collections manager recorded a weighing of 985.5 mg for Dodo, which should have weighed 985.5 mg",
    ]

    expect returned(museum, 14.51, against: 1) fails e and e.message.starts_with("Only 14.5 mg")
    expect returned(museum, 14.5, against: 1) == 1
  })
}

test "a sample that awaits its cut is still on the balance" {
  play(() => {
    museum = with_sample(100)
    museum.manager.send(weighing(museum, 990))
    expect lines(museum)[1].amount == 10 and books(museum) == (890, 990)
    museum.manager.send(cutting(1, 100))
    expect books(museum) == (890, 890)
  })
}

test "so is a return that waits" {
  play(() => {
    museum = with_sample(400)
    museum.manager.send(cutting(1, 300))
    museum.manager.send(weighing(museum, 680, seen: 700))
    expect lines(museum)[1].amount == 20 and books(museum) == (580, 680)
    museum.ann.send(confirming(1, eased: []))
    expect books(museum) == (680, 680)
  })
}

test "a high reading is minuted, but only a confirmed return adds material or lowers a bar" {
  play(() => {
    museum = Museum()
    Museum { manager, ann, .. } = museum
    manager.send(weighing(museum, 1_000.01))
    expect lines(museum).is_empty() and books(museum) == (1_000, 1_000)

    manager.send(losing(museum, 100))
    _ = backed(museum, 450, votes: 2)
    manager.send(weighing(museum, 960, seen: 900))
    expect lines(museum).size == 1 and books(museum) == (900, 900) and score(museum, 1) == (3, 2)
    expect last_minutes(ann, 1) == [
      "Collections manager recorded a weighing of 960 mg for Dodo, which should have weighed 900 mg",
    ]

    ann.send(confirming(returned(museum, 60, against: 1), eased: [1]))
    expect books(museum) == (960, 960) and score(museum, 1) == (2, 0)
  })
}

test "a reading that's short by more than remains is refused" {
  play(() => {
    museum = with_sample(400)
    earlier = last_minutes(museum.ann, 1)
    expect museum.manager.send(weighing(museum, 399.99)) fails e
      and e.message
        == "That's 600.01 mg short, and only 600 mg remains. Settle its cuts and returns first."
    expect books(museum) == (600, 1_000) and last_minutes(museum.ann, 1) == earlier

    museum.manager.send(weighing(museum, 400))
    expect books(museum) == (0, 400)
  })
}

test "nothing is saved if it should weigh something else than the manager saw" {
  play(() => {
    museum = with_sample(100)
    Museum { manager, ann, .. } = museum
    manager.send(each(cutting(1, 100), losing(museum, 100), weighing(museum, 900)))
    earlier = (lines(museum), last_minutes(ann, 1))
    for reading in [Mass(890), 900, 1_000] {
      expect manager.send(weighing(museum, reading)) fails e
        and e.message == "Nothing was saved, since it should now weigh 900 mg. Look again."
    }

    expect (lines(museum), last_minutes(ann, 1)) == earlier
  })
}

test "of two weighings against the same figure, exactly one is saved" {
  first = each(0, 1)
  play(() => {
    museum = Museum()
    callers = [museum.manager, invited("max", :manager).0]
    racing = [weighing(museum, 990), weighing(museum, 980)]
    statuses = simulate(only: [], () => {
      tasks.map([first, 1 - first], i => callers[i].post_call(racing[i]).status())
    })

    expect statuses.sorted() == [200, 400] and lines(museum).size == 1
    expect remaining(museum) == if statuses[first] == 200 { 990 } else { 980 }
  })
}

// Sends what the types wouldn't let a page send, and returns the status.
fn post_reading(museum: Museum, reading: Str) -> Int {
  body =
    json.fill(`{"specimen_id": ?, "seen": "1000", "reading": ?, "note": ""}`, museum.dodo, reading)
  museum.manager.post("/_calls/weighings/record", body).status()
}

test "only a manager records a weighing, of 0 mg or more" {
  play(() => {
    museum = Museum()
    for other in [museum.ann, invited("olive").0] {
      expect other.send(weighing(museum, 990)) fails e and e.kind is :forbidden
    }

    for reading in ["-1", "5.001", ""] { expect post_reading(museum, reading) == 400 }
    expect books(museum) == (1_000, 1_000)
    expect post_reading(museum, "0") == 200 and books(museum) == (0, 0)
  })
}

test "the longest note is kept whole" {
  play(() => {
    (museum, note) = (Museum(), "é".repeat(2_000))
    museum.manager.send(weighing(museum, 990, note: note))
    expect lines(museum)[0].reason == note
  })
}
