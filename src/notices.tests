import server/scenarios { Checkpoint, checkpoint, last_as_reply, wait }
import ./decisions { finalizing }
import ./main { play }
import ./people { invited }
import ./requests { change_amount, entered }
import ./votes { Museum, approve_by }

with scenarios

fn mail_counts(since: Checkpoint) -> List<Int> {
  wait(1m)
  ["ann", "bo", "cy", "olive"].map(
    name => Int(since.outgoing_calls("MAIL {name}@example.com").size)
  )
}

test "the curators are mailed when a request is entered or changed" {
  play(() => {
    (museum, _) = (Museum(), invited("olive"))
    since = checkpoint()
    number = entered(museum.manager, museum.dodo, 300)
    expect mail_counts(since) == [1, 1, 1, 0]
    change_amount(museum.manager, number, 200)
    expect mail_counts(since) == [2, 2, 2, 0]
  })
}

test "when the bar rises, those who haven't approved are told what it now takes" {
  play(() => {
    Museum { manager, ann, bo, dodo, .. } = Museum()
    for _ in 0..2 { approve_by([ann, bo], entered(manager, dodo, 300)) }
    wait(1m)
    since = checkpoint()
    manager.send(finalizing([1]))
    expect mail_counts(since) == [0, 0, 1, 0]
    expect last_as_reply(since.outgoing_calls("MAIL cy@example.com")).body.lines() == [
      "Request 2 asks for a sample of 300 mg.",
      "That leaves 40% of the original, and needs 3 of 3 votes.",
      "",
      "https://app.example/requests/2",
    ]
  })
}
