// Draws long meetings, in which people vote, edit, decide, cut, weigh, return and change the
// committee in any order, and compares what the server accepts and shows with the plain model in
// model.tests.
import calls { Edit, Seen }
import random { Rng }
import server/scenarios { TestClient, kill, start }
import ../share/material { Amount, Milligrams, Stock }
import ./account
import ./archive
import ./decisions { Terms }
import ./helpers { confirming, described, entered, id_of, invited, proposed, recorded, signed_in }
import ./ledger
import ./main { play }
import ./minutes
import ./model { Material, Model, Person, Shown, Step }
import ./people
import ./records { Ballot, Label, Proposal, Ruling, SpecimenDetails }
import ./requests
import ./returns
import ./roles { Role }
import ./samples
import ./specimens
import ./summary { Summary }
import ./votes { Question }
import ./weighings

// The specimens are tiny, so that an approval often leaves exactly half, a hair less, or nothing.
fn opening() -> Model {
  Model {
    people: [
      Person { name: "ann", role: :curator },
      Person { name: "bo", role: :curator },
      Person { name: "cy", role: :curator },
      Person { name: "di", role: :observer },
      Person { name: "manager", role: :manager },
    ],
    specimens: [12, 15, 20].map(original => Material { original, remaining: original }),
    labels: [12, 15, 20].map(original => described("Egg {original}", 1).label()),
  }
}

// ## Drawing a meeting

data Turn { actor: Int, step: Step, before: Model, after: Model? }

const turns_in_a_meeting = 450

fn draw_meeting(seed: u32) -> List<Turn> {
  var rng = random.new(seed), now = opening(), turns = List<Turn>()
  for _ in 0..turns_in_a_meeting {
    step = draw_step(edit rng, now)
    actor = mostly(edit rng, now.people.size, i => now.people[i].acts_as(step.role()))
    after = now.after(actor, step)
    turns.push(Turn { actor, step, before: now, after })
    if after is some(next) { now = next }
  }

  turns
}

fn draw_step(edit rng: Rng, now: Model) -> Step {
  (specimen, person) = (rng.below(now.specimens.size), rng.below(now.people.size))
  (amount, count) = (1 + rng.below(6), now.requests.size)
  if count == 0 { return :enter(specimen, amount) }

  // A return seldom waits for long, so its specimen is weighed more often meanwhile.
  weighing_chance = if now.waiting_returns(specimen).is_empty() { 0.04 } else { 0.2 }
  if rng.chance(weighing_chance) { return draw_weighing(edit rng, now, specimen) }
  if rng.chance(0.25) { return draw_ledger_step(edit rng, now, specimen) }

  // Few meetings would approve a request that has a kept seat, if that were left to chance.
  contested = ready(now).filter(i => now.shown(i).roll.any(it => it.1 is some((_, :seat_kept))))
  if contested.first() is some(first) and rng.chance(0.3) { return :finalize([first]) }

  request = mostly(edit rng, count, i => now.is_waiting(i))
  match rng.below(125) {
    0..=14 if now.requests.count(it => it.as_decided is none) < 4 => {
      // Most join another request for the same specimen, so that they raise each other's bars.
      :enter(if rng.chance(0.7) { now.requests[request].specimen } else { specimen }, amount)
    }
    15..=16 => :revise(request, amount, now.requests[request].method)
    17..=18 => :revise(request, now.requests[request].amount, "Isotopes")
    19..=21 => :correct(specimen, 10 + amount)
    22..=27 => :set_role(person, [Role.observer, :manager, :curator, :curator][rng.below(4)])
    28..=32 => :set_disabled(person, rng.chance(0.3))
    33..=37 | 68..=72 => {
      var batch = List<Int>()
      for _ in 0..=rng.below(3) {
        next = mostly(edit rng, count, i => is_ready(now, i) and not batch.has(i))
        batch.push(next)
      }

      :finalize(batch)
    }
    38..=40 => :finalize([request])
    41..=43 => :decline(request)
    44 => :withdraw(request)
    45..=48 => :vote(request, :oppose)
    49..=52 => :vote(request, :abstain)
    53..=56 => {
      votes = now.requests[request].votes
      objector = votes.keys().first_where(i => votes[i].0 is not :approve)
        else return :vote(request, :oppose)
      if rng.chance(0.5) { :set_role(objector, :observer) } else { :set_disabled(objector, true) }
    }
    57..=59 => :set_role(person, :curator)
    60..=62 =>
      :set_disabled(mostly(edit rng, now.people.size, i => now.people[i].is_disabled), false)
    63 => :relabel(specimen, Label { ..now.labels[specimen], name: "Egg {amount}" })
    64..=67 => {
      catalog_number = ["D 1", "d1", "D 2", "D 3", "NH Egg 12"][rng.below(5)]
      :relabel(specimen, Label { ..now.labels[specimen], catalog_number })
    }
    else => :vote(request, :approve)
  }
}

fn draw_ledger_step(edit rng: Rng, now: Model, specimen: Int) -> Step {
  amount = 1 + rng.below(5)
  request = mostly(edit rng, now.requests.size, i => now.requests[i].awaits_cut())
  match rng.below(20) {
    0..=1 => :lose(
      now.requests[mostly(edit rng, now.requests.size, i => now.is_waiting(i))].specimen,
      amount,
    )
    2 if rng.chance(0.3) => :lose(specimen, amount)
    3..=9 if not now.lines.is_empty() =>
      :give_back(now.lines[rng.below(now.lines.size)].source, amount)
    10..=15 if not now.returns.is_empty() => {
      index = mostly(edit rng, now.returns.size, i => now.returns[i].ruling is none)

      // A manager who is made a curator may then try to confirm their own.
      if rng.chance(0.1) { return :set_role(now.returns[index].entered_by, :curator) }
      :answer(index, if rng.chance(0.6) { :confirmed } else { Ruling.all[rng.below(3)] })
    }
    else => {
      cut = max(0, now.requests[request].amount + rng.below(7) - 3)
      :cut(request, cut, if rng.chance(0.8) { "The saw." } else { "" })
    }
  }
}

// Some are against a figure that's out of date. Most find little missing, or they'd leave nothing
// to vote on, but a few find more missing than remains.
fn draw_weighing(edit rng: Rng, now: Model, specimen: Int) -> Step {
  figure = now.should_weigh(specimen)
  seen = if rng.chance(0.85) { figure } else { rng.below(figure + 3) }
  missing = if rng.chance(0.1) { now.specimens[specimen].remaining + 1 } else { 1 - rng.below(4) }
  :weigh(specimen, seen, max(0, figure - missing))
}

// Returns a number below `count`. Nine times in ten it's one that suits, if there is one.
fn mostly(edit rng: Rng, count: Size, suits: fn(Int) -> Bool) -> Int {
  suited = List.filled_by(count, i => Int(i)).filter(suits)
  if rng.chance(0.9) and rng.choice(suited) is some(chosen) { chosen } else { rng.below(count) }
}

fn is_ready(now: Model, request: Int) -> Bool {
  now.is_waiting(request) and now.shown(request).prospect is :passes
}

fn ready(now: Model) -> List<Int> {
  List.filled_by(now.requests.size, i => Int(i)).filter(i => is_ready(now, i))
}

// If the draws stopped reaching these, the comparison below would pass and show little.
test "a few meetings reach each of the hard cases" {
  var turns = List<Turn>(), approved = List<Shown>()
  for seed in 0..8 {
    meeting = draw_meeting(u32(seed))
    decided = meeting[turns_in_a_meeting - 1].before.requests.filter_map(it => it.as_decided)
    approved += decided.filter(it => it.decision is some((:approved, _)))
    turns += meeting
  }

  expect approved.any(it => it.amount == it.material.remaining)
  expect approved.any(it => 2 * (it.material.remaining - it.amount) == it.material.original)
  expect approved.any(it => it.roll.any(line => line.1 is some((_, :left_committee))))
  expect approved.any(it => it.roll.any(line => line.1 is some((_, :seat_kept))))
  expect turns.any(it => not it.before.people.any(person => person.acts_as(:curator)))
  expect turns.any(it => it.step is :decline(_) and it.after is not none)

  // This is only refused because a specimen had the number while its ledger had a line.
  expect turns.any(turn => {
    :relabel(specimen, label) = turn.step else return false
    forgetful = Model { ..turn.before, reserved_numbers: [] }
    turn.after is none and forgetful.after(turn.actor, :relabel(specimen, label)) is not none
  })

  // A return sets aside votes that would otherwise have carried a request, and leaves others.
  confirmed = turns.filter(it => it.step is :answer(_, :confirmed) and it.after is not none)
  eased = confirmed.flat_map(turn => {
    :answer(index, _) = turn.step else panic("it's an answer")
    turn.before.eased_by(index).map(i => turn.before.shown(i))
  })

  expect eased.any(it => it.needed is none and it.approving > 0)
  expect eased.any(it => it.needed is not none and 2 * it.approving > it.curators)
  expect confirmed.any(it => it.after is some(next) and not ready(next).is_empty())
  expect turns.any(it => it.before.lines.any(line => line.kind is :excess))
  expect turns.any(turn => {
    :answer(index, :confirmed) = turn.step else return false
    waiting = turn.before.returns[index]
    waiting.ruling is none
      and waiting.entered_by == turn.actor
      and turn.before.people[turn.actor].acts_as(:curator)
  })

  // Weighings by a manager, as how far each was out, whether its figure was current, and its fate.
  weighed = turns.filter_map(turn => {
    :weigh(specimen, seen, reading) = turn.step else return none
    if not turn.before.people[turn.actor].acts_as(:manager) { return none }
    some(
      (
        (reading - seen).clamp(-1, 1),
        seen == turn.before.should_weigh(specimen),
        turn.after is not none,
      )
    )
  })

  for case in [
    (-1, true, true), (0, true, true), (1, true, true), (-1, true, false), (-1, false, false),
  ] {
    expect weighed.has(case)
  }

  // This is only refused because a return waits.
  expect turns.any(turn => {
    :weigh(specimen, seen, reading) = turn.step else return false
    turn.after is none
      and seen == turn.before.should_weigh(specimen)
      and turn.before.after(turn.actor, :lose(specimen, seen - reading)) is not none
  })

  // Each of these requests would pass alone.
  together = turns.filter(turn => {
    :finalize(batch) = turn.step else return false
    1 < batch.size == Set.of(batch).size
      and batch.all(it => turn.before.after(turn.actor, :finalize([it])) is not none)
  })

  expect together.any(it => it.after is none) and together.any(it => it.after is not none)
}

// ## Holding it on the server

// The lists are in the model's order.
type Room { clients: List<TestClient>, user_ids: List<Text>, specimen_ids: List<Text> }

fn Room.new(now: Model) -> Room {
  manager = signed_in("manager")
  _ = manager.send(Server.account.rename(Edit.of("Collections manager", "manager")))
  Room {
    clients: now.people.map(it => if it.name == "manager" {
      copy manager
    } else {
      invited(it.name, it.role).0
    }),
    user_ids: now.people.map(it => id_of(manager, it.name)),
    specimen_ids: now.specimens.map(
      it => recorded(manager, "Egg {it.original}", hundredths(it.original))
    ),
  }
}

fn hundredths(count: Int) -> Amount { Milligrams.units(count) }

fn Room.reader(self, now: Model) -> TestClient {
  @clients[now.people.find_where(it => not it.is_disabled) else panic("a manager is always left")]
}

// Makes the call from a screen that's up to date, whether or not that would have offered it.
fn Room.take_turn(edit self, turn: Turn) {
  (actor, reader) = (copy @clients[turn.actor], @reader(turn.before))
  match turn.step {
    :enter(specimen, amount) => _ = entered(actor, @specimen_ids[specimen], hundredths(amount))
    :revise(index, amount, method) => {
      seen = reader.send(Server.requests.one(index + 1)).proposal
      change = Edit.of(seen, Proposal { ..proposed(hundredths(amount)), method })
      _ = actor.send(Server.requests.revise(index + 1, change))
    }
    :correct(specimen, original) => {
      seen = reader.send(Server.specimens.one(@specimen_ids[specimen])).details
      change = Edit.of(seen, SpecimenDetails { ..seen, original: hundredths(original) })
      _ = actor.send(Server.specimens.update(@specimen_ids[specimen], change))
    }
    :relabel(specimen, Label { name, catalog_number }) => {
      seen = reader.send(Server.specimens.one(@specimen_ids[specimen])).details
      change = Edit.of(seen, SpecimenDetails { ..seen, name, catalog_number })
      _ = actor.send(Server.specimens.update(@specimen_ids[specimen], change))
    }
    :vote(index, choice) => {
      seen = Seen.of(question(reader, index + 1, @user_ids[turn.actor]))
      actor.send(Server.votes.cast(seen, Ballot { choice, reason: "I've read it." }))
    }
    :set_role(person, role) => actor.send(Server.people.set_role(@user_ids[person], role))
    :set_disabled(person, is_disabled) => {
      actor.send(Server.people.set_disabled(@user_ids[person], is_disabled))
      if not is_disabled {
        @clients[person] = signed_in(turn.before.people[person].name)
      }
    }
    :finalize(batch) =>
      actor.send(Server.decisions.finalize(Seen.of(batch.map(it => terms(reader, it)))))
    :decline(index) => actor.send(Server.decisions.decline(Seen.of(terms(reader, index)), ""))
    :withdraw(index) => actor.send(Server.decisions.withdraw(Seen.of(terms(reader, index)), "No."))
    :cut(index, amount, reason) =>
      actor.send(Server.samples.record_cut(index + 1, Milligrams.units(amount), reason))
    :lose(specimen, amount) =>
      actor.send(Server.ledger.record_loss(@specimen_ids[specimen], hundredths(amount), "Dropped."))
    :weigh(specimen, seen, reading) => {
      figure = Seen.of(Milligrams.units(seen))
      actor.send(
        Server.weighings.record(@specimen_ids[specimen], figure, Milligrams.units(reading), "")
      )
    }
    :give_back(source, amount) => {
      specimen = turn.before.specimen_of(source)
      at = turn.before.ledger(specimen).find_where(it => it.source == source)
        else panic("it has a line")
      _ = actor.send(
        Server.returns.enter(@specimen_ids[specimen], at + 1, hundredths(amount), "Found.")
      )
    }
    :answer(index, :confirmed) =>
      actor.send(confirming(index + 1, turn.before.eased_by(index).map(i => i + 1)))
    :answer(index, :rejected) => actor.send(Server.returns.reject(index + 1, "No."))
    :answer(index, :withdrawn) => actor.send(Server.returns.withdraw(index + 1, "No."))
  }
}

fn terms(reader: TestClient, index: Int) -> Terms {
  Terms { number: index + 1, revision: reader.send(Server.requests.one(index + 1)).revision }
}

fn question(reader: TestClient, number: Int, user_id: Str) -> Question {
  Summary { revision, standing, .. } = reader.send(Server.requests.one(number))
  voters = reader.send(Server.votes.roll_call(number)).voters
  earlier = voters.first_where(it => it.id == user_id)?.vote?.ballot
  Question { number, revision, stock: standing.stock, earlier }
}

fn material_of(stock: Stock) -> Material {
  Material { original: stock.original.units, remaining: stock.remaining.units }
}

fn shown(reader: TestClient, request: Summary) -> Shown {
  standing = request.standing
  voters = reader.send(Server.votes.roll_call(request.number)).voters.sorted_by(it => it.name)
  Shown {
    label: Label { name: request.specimen_name, catalog_number: request.catalog_number },
    material: material_of(standing.stock),
    amount: standing.amount.units,
    needed: standing.votes_needed(),
    curators: standing.tally.curators,
    approving: standing.tally.approving,
    withholding: standing.tally.withholding,
    abstaining: standing.tally.abstaining,
    prospect: standing.prospect(),
    is_bar_raised: request.is_bar_raised,
    roll: voters.map(
      voter => (copy voter.name, voter.vote.map(it => (it.ballot.choice, it.status)))
    ),
    decision: request.decision.map(it => (it.verdict, copy it.manager)),
  }
}

fn expect_docket(reader: TestClient, now: Model) {
  waiting = List.filled_by(now.requests.size, i => Int(i)).filter(i => now.is_waiting(i))
  docket = reader.send(Server.requests.docket())
  expect docket.waiting.map(it => it.number - 1) == waiting
  for request in docket.waiting {
    expect shown(reader, request) == now.shown(request.number - 1)
  }

  expect docket.uncut.map(it => it.number - 1)
    == List.filled_by(now.requests.size, i => Int(i)).filter(i => now.requests[i].awaits_cut())
  expect docket.returns.map(it => it.number - 1)
    == List.filled_by(now.returns.size, i => Int(i)).filter(i => now.returns[i].ruling is none)
  expect docket.committee.map(it => it.name).sorted()
    == now.people.filter(it => it.acts_as(:curator)).map(it => it.name)
  expect reader.send(Server.specimens.list()).map(it => material_of(it.stock)) == now.specimens
}

fn Room.expect_ledgers(self, now: Model) {
  for specimen, id in @specimen_ids {
    book = @reader(now).send(Server.ledger.of_specimen(id))
    expect book.should_weigh.units == now.should_weigh(specimen)
    expect book.last_weighing.map(it => (it.reading.units, copy it.manager))
      == now.weighings
        .last_where(it => it.specimen == specimen)
        .map(it => (it.reading, copy it.person))
    expect book.lines.map(it => (it.kind, it.amount.units, it.left.units, copy it.person))
      == now.ledger(specimen).map(it => (it.kind, it.amount, it.left, copy it.person))
  }
}

// Every specimen is called "Egg …". No entry since `last_read` has such a name without the number
// that went with it before or after the step. Returns the newest entry's id.
fn expect_numbered(reader: TestClient, last_read: Str, labels: [Label]) -> Text {
  entries = reader.send(Server.minutes.latest(none)).minutes
  for entry in entries.filter(it => it.id > last_read) {
    var rest = copy entry.deed
    for Label { name, catalog_number } in labels {
      for end in [")", ","] { rest = rest.replace("{name} ({catalog_number}{end}", "") }
    }

    expect not rest.contains("Egg")
  }

  entries[0].id
}

// Each decision still reads as it did when it was made, on its page, in the table and in the sheet.
fn expect_decisions(reader: TestClient, now: Model) {
  rows = reader.send(Server.archive.list(none))
  sheet = reader.get("/decisions.csv").body.replace(`"`, "").replace("'", "")
  decided = List.filled_by(now.requests.size, i => Int(i)).filter(i => not now.is_waiting(i))
  expect rows.map(it => it.number - 1).sorted() == decided and sheet.lines().size == 1 + rows.size
  for i, row in rows {
    expected = now.shown(row.number - 1)
    expect shown(reader, reader.send(Server.requests.one(row.number))) == expected

    Shown { label, material, amount, approving, curators, decision, .. } = expected
    left = material.remaining - if decision is some((:approved, _)) { amount } else { 0 }
    figures = "{hundredths(amount)},{approving},{curators},{Milligrams.units(left)}"
    expect "{row.amount},{row.approving},{row.curators},{row.left}" == figures
    taken = now.taken(row.number - 1).map(it => "{Milligrams.units(it)}") else ""
    expect decision?.0 == row.verdict and sheet.lines()[1 + i].ends_with(",{figures},{taken}")
    expect Label { name: row.specimen, catalog_number: row.catalog_number } == label
    expect sheet.lines()[1 + i].contains(",{label.name},{label.catalog_number},")
  }
}

test "the server accepts, refuses and shows just what the model does" (seed: u32) with scenarios {
  set_time_limit(2m)
  play(() => {
    var now = opening(), room = Room(opening())
    var last_read = expect_numbered(room.reader(now), "", now.labels)
    for turn in draw_meeting(seed) {
      if turn.after is some(next) {
        room.take_turn(turn)
        if turn.step is :answer(_, _) { expect ready(next).all(i => is_ready(now, i)) }
        if (next.lines, next.returns, next.weighings) != (now.lines, now.returns, now.weighings) {
          room.expect_ledgers(next)
        }

        last_read = expect_numbered(room.reader(next), last_read, now.labels + next.labels)
        now = next
      } else {
        // A broken rule or a panic isn't a refusal.
        expect room.take_turn(turn) fails e and e.kind is :invalid | :forbidden | :signed_out
      }

      expect_docket(room.reader(now), now)
    }

    kill()
    start([])
    expect_docket(room.reader(now), now)
    room.expect_ledgers(now)
    expect_decisions(room.reader(now), now)
  })
}
