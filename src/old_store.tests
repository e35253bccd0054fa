// test/old_store has a store that was written, in a scene, by the last build that didn't record
// cuts. It has `Museum()`, in which request 1 took 300 mg while request 2 waited for 250 mg with
// two approvals. Request 3, for 600 mg, was entered afterward.
import server/scenarios { kill, start, write_file }
import ./account { signed_in }
import ./decisions { remaining }
import ./main { play }
import ./votes { Museum }
import ./specimens
import ./requests

with scenarios

const journal: [u8] = embed "../test/old_store/state.0"
const spare_journal: [u8] = embed "../test/old_store/state.1"

// Starts the server again, on that store.
fn old_museum() -> Museum {
  kill()
  write_file("data/state.0", journal)
  write_file("data/state.1", spare_journal)
  start([])
  manager = signed_in("manager")
  dodo = copy manager.send(Server.specimens.list())[0].id
  Museum { manager, ann: signed_in("ann"), bo: signed_in("bo"), cy: signed_in("cy"), dodo }
}

test "an old store has the same material, and the same bars raised" {
  play(() => {
    museum = old_museum()
    waiting = museum.ann.send(Server.requests.docket()).waiting
    expect remaining(museum) == 700
    expect waiting.map(it => (it.number, it.is_bar_raised, it.standing.tally.approving))
      == [(2, true, 2), (3, false, 1)]
  })
}
