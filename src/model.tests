// A plain model of the committee, written from SPEC.md and NOTES.md. It calls none of the app's
// code, and has no revisions or table of seats. meetings.tests compares the server with it.
//
// People, specimens, requests, losses and returns are known by their places in its lists, and
// amounts are in hundredths of a milligram.
import ../share/voting { Prospect }
import ./ledger { Kind }
import ./records { Choice, Label, Ruling }
import ./roles { Role }
import ./summary { Verdict }
import ./votes { VoteStatus }

pub type Step =
  | enter(specimen: Int, amount: Int)
  | revise(request: Int, amount: Int, method: Text)
  | correct(specimen: Int, original: Int)
  | relabel(specimen: Int, label: Label)
  | vote(request: Int, choice: Choice)
  | set_role(person: Int, role: Role)
  | set_disabled(person: Int, is_disabled: Bool)
  | finalize(requests: List<Int>)
  | decline(request: Int)
  | withdraw(request: Int)
  | cut(request: Int, amount: Int, reason: Text)
  | lose(specimen: Int, amount: Int)
  | weigh(specimen: Int, seen: Int, reading: Int)
  | give_back(source: Source, amount: Int)
  | answer(index: Int, ruling: Ruling)

pub type Source = sample(request: Int) | loss(index: Int)
pub data Loss { specimen: Int, amount: Int }
pub data Weighing { specimen: Int, reading: Int, person: Text }
pub data Return { source: Source, amount: Int, entered_by: Int, ruling: Ruling? = none }
pub data Line { source: Source, kind: Kind, amount: Int, left: Int, person: Text }

pub data Person { name: Text, role: Role, is_disabled: Bool = false }
pub data Material { original: Int, remaining: Int }

pub data Request {
  specimen: Int,
  amount: Int,
  method: Text = "Ancient DNA",
  taken_when_asked: Int,
  votes: Map<Int, (Choice, Bool)> = Map(),  // by person, with whether it has been set aside
  as_decided: Shown? = none,
  cut: Int? = none,
}

// All that's shown of a request. `roll` has the committee and any other voters, by name.
pub data Shown {
  label: Label,
  material: Material,
  amount: Int,
  needed: Int?,
  curators: Int,
  approving: Int,
  withholding: Int,
  abstaining: Int,
  prospect: Prospect,
  is_bar_raised: Bool,
  roll: List<(Text, (Choice, VoteStatus)?)>,
  decision: (Verdict, Text)? = none,  // with the manager's name
}

pub data Model {
  people: List<Person>,
  specimens: List<Material>,
  labels: List<Label>,                       // one for each specimen
  reserved_numbers: List<(Int, Text)> = [],  // each that a specimen has had since its first line
  requests: List<Request> = [],
  losses: List<Loss> = [],
  returns: List<Return> = [],
  lines: List<Line> = [],
  weighings: List<Weighing> = [],
}

pub fn Person.acts_as(self, role: Role) -> Bool { @role == role and not @is_disabled }

// 0 is a majority, 1 is everyone, and 2 is out of reach.
fn Material.difficulty(self, amount: Int) -> Int {
  left = @remaining - amount
  if left < 0 { 2 } else if left >= @original - left { 0 } else { 1 }
}

fn Material.is_given(self, amount: Int, approving: Int, curators: Int) -> Bool {
  match @difficulty(amount) {
    0 => approving > curators - approving
    1 => approving > 0 and approving >= curators
    else => false
  }
}

pub fn Model.shown(self, index: Int) -> Shown {
  request = @requests[index]
  if request.as_decided is some(shown) { return shown }

  var roll = List<(Text, (Choice, VoteStatus)?)>(), counted = List<Choice>(), kept = 0
  for i, person in @people {
    sits = person.acts_as(:curator)
    if request.votes.get(i) is some((choice, is_set_aside)) {
      status: VoteStatus = if not sits {
        if choice is :approve { :left_committee } else { :seat_kept }
      } else if is_set_aside {
        :request_changed
      } else {
        :counts
      }

      roll.push((person.name, (choice, status)))
      if status is :counts | :seat_kept { counted.push(choice) }
      if status is :seat_kept { kept += 1 }
    } else if sits {
      roll.push((person.name, none))
    }
  }

  (material, amount) = (@specimens[request.specimen], request.amount)
  curators = @people.count(it => it.acts_as(:curator)) + kept
  approving = counted.count(it => it is :approve)
  withholding = counted.size - approving
  when_asked = Material { ..material, remaining: material.original - request.taken_when_asked }
  Shown {
    label: @labels[request.specimen],
    material,
    amount,
    needed: List
      .filled_by(curators + 2, n => Int(n))
      .first_where(n => material.is_given(amount, n, curators)),
    curators,
    approving,
    withholding,
    abstaining: counted.count(it => it is :abstain),
    prospect: prospect(material, amount, curators, approving, withholding),
    is_bar_raised: material.difficulty(amount) > when_asked.difficulty(amount),
    roll,
  }
}

fn prospect(
  material: Material,
  amount: Int,
  curators: Int,
  approving: Int,
  withholding: Int,
) -> Prospect {
  if amount > material.remaining { return :too_little_left }
  if curators == 0 { return :no_curators }
  if material.is_given(amount, approving, curators) { return :passes }
  if material.is_given(amount, curators - withholding, curators) { :undecided } else { :blocked }
}

pub fn Step.role(self) -> Role {
  if self is :vote(_, _) | :answer(_, :confirmed | :rejected) { :curator } else { :manager }
}

// Returns the model once that person has taken the step, or none if it's refused.
pub fn Model.after(self, actor: Int, step: Step) -> Model? {
  if not @people[actor].acts_as(step.role()) { return none }

  var next = copy self
  if next.apply(actor, step) { next } else { none }
}

pub fn Model.is_waiting(self, index: Int) -> Bool { @requests[index].as_decided is none }

fn Model.apply(edit self, actor: Int, step: Step) -> Bool {
  match step {
    :enter(specimen, amount) => {
      Material { original, remaining } = @specimens[specimen]
      @requests.push(Request { specimen, amount, taken_when_asked: original - remaining })
      amount <= remaining
    }
    :revise(index, amount, method) => @is_waiting(index) and @revise(index, amount, method)
    :correct(specimen, original) => @correct(specimen, original)
    :relabel(specimen, label) => @relabel(specimen, label)
    :vote(index, choice) => {
      @requests[index].votes[actor] = (choice, false)
      @is_waiting(index)
    }
    :set_role(person, role) => {
      @people[person].role = role
      person != actor
    }
    :set_disabled(person, is_disabled) => {
      @people[person].is_disabled = is_disabled
      person != actor
    }
    :finalize(indexes) => {
      for index in indexes {
        if @shown(index).prospect is not :passes or not @decide(index, :approved, actor) {
          return false
        }

        @write(:sample(index), :approval, @requests[index].amount, actor)
      }

      true
    }
    :decline(index) =>
      @shown(index).prospect is :blocked | :too_little_left and @decide(index, :declined, actor)
    :withdraw(index) => @decide(index, :withdrawn, actor)
    :cut(index, amount, reason) => @cut(index, amount, reason, actor)
    :lose(specimen, amount) => {
      if amount > @specimens[specimen].remaining { return false }
      @losses.push(Loss { specimen, amount })
      @write(:loss(@losses.size - 1), :loss, amount, actor)
      true
    }
    :weigh(specimen, seen, reading) => {
      @weighings.push(Weighing { specimen, reading, person: @people[actor].name })
      if seen != @should_weigh(specimen) { return false }
      if reading >= seen { return true }
      @waiting_returns(specimen).is_empty() and @apply(actor, :lose(specimen, seen - reading))
    }
    :give_back(source, amount) => {
      took = @took(source) else return false
      @returns.push(Return { source, amount, entered_by: actor })
      @returned(source, none) + @returned(source, :confirmed) <= took
    }
    :answer(index, ruling) => @answer(index, ruling, actor)
  }
}

fn Model.revise(edit self, index: Int, amount: Int, method: Str) -> Bool {
  Material { original, remaining } = @specimens[@requests[index].specimen]
  edit request = @requests[index]
  if amount == request.amount and method == request.method { return true }
  if amount != request.amount {
    if amount > remaining { return false }
    request.taken_when_asked = original - remaining
  }

  request.amount = amount
  request.method = method
  request.set_votes_aside()
  true
}

fn Model.correct(edit self, specimen: Int, original: Int) -> Bool {
  material = @specimens[specimen]
  if original == material.original { return true }
  if not @ledger(specimen).is_empty() { return false }
  @specimens[specimen] = Material { original, remaining: original }
  @set_votes_aside(specimen)
  true
}

// The meetings' numbers only differ in capitals and spaces, if they're the same.
fn plain(number: Str) -> Text { number.replace(" ", "").lower_ascii() }

fn Model.relabel(edit self, specimen: Int, label: Label) -> Bool {
  if label == @labels[specimen] { return true }
  for other, held in @labels {
    if other != specimen and plain(held.catalog_number) == plain(label.catalog_number) {
      return false
    }
  }

  number = plain(label.catalog_number)
  if @reserved_numbers.any(((owner, had)) => owner != specimen and had == number) { return false }

  if not @ledger(specimen).is_empty() {
    @reserved_numbers.push((specimen, plain(@labels[specimen].catalog_number)))
  }

  @labels[specimen] = label
  @set_votes_aside(specimen)
  true
}

fn Model.set_votes_aside(edit self, specimen: Int) {
  for edit request in @requests {
    if request.specimen == specimen { request.set_votes_aside() }
  }
}

fn Request.set_votes_aside(edit self) {
  for person in @votes.keys() { @votes[person].1 = true }
}

fn Model.decide(edit self, index: Int, verdict: Verdict, actor: Int) -> Bool {
  if not @is_waiting(index) { return false }
  decided = Shown {
    ..@shown(index),
    is_bar_raised: false,
    decision: (verdict, @people[actor].name),
  }

  @requests[index].as_decided = decided
  true
}

// ## Cuts, losses and returns

pub fn Model.specimen_of(self, source: Source) -> Int {
  match source {
    :sample(index) => @requests[index].specimen
    :loss(index) => @losses[index].specimen
  }
}

pub fn Model.ledger(self, specimen: Int) -> List<Line> {
  @lines.filter(line => @specimen_of(line.source) == specimen)
}

fn Model.write(edit self, source: Source, kind: Kind, amount: Int, actor: Int) {
  specimen = @specimen_of(source)
  left = @specimens[specimen].remaining + if kind is :returned { amount } else { -amount }
  @specimens[specimen].remaining = left
  @lines.push(Line { source, kind, amount, left, person: @people[actor].name })
}

pub fn Request.awaits_cut(self) -> Bool { @as_decided?.decision?.0 == :approved and @cut is none }

// With any excess. It's none for a request that hasn't been cut.
fn Model.took(self, source: Source) -> Int? {
  match source {
    :sample(index) => max(try @requests[index].cut, @requests[index].amount)
    :loss(index) => @losses[index].amount
  }
}

fn Model.returned(self, source: Source, ruling: Ruling?) -> Int {
  @returns.filter(it => it.source == source and it.ruling == ruling).sum(it => it.amount)
}

pub fn Model.taken(self, index: Int) -> Int? {
  (try @took(:sample(index))) - @returned(:sample(index), :confirmed)
}

pub fn Model.waiting_returns(self, specimen: Int) -> List<Return> {
  @returns.filter(it => it.ruling is none and @specimen_of(it.source) == specimen)
}

pub fn Model.should_weigh(self, specimen: Int) -> Int {
  uncut = @requests.filter(it => it.specimen == specimen and it.awaits_cut())
  waiting = @waiting_returns(specimen)
  @specimens[specimen].remaining + uncut.sum(it => it.amount) + waiting.sum(it => it.amount)
}

fn Model.cut(edit self, index: Int, amount: Int, reason: Str, actor: Int) -> Bool {
  excess = amount - @requests[index].amount
  if not @requests[index].awaits_cut() or (excess != 0 and reason == "") { return false }
  if excess > @specimens[@requests[index].specimen].remaining { return false }
  @requests[index].cut = amount
  if excess > 0 { @write(:sample(index), :excess, excess, actor) }
  if excess < 0 {
    @returns.push(Return { source: :sample(index), amount: -excess, entered_by: actor })
  }

  true
}

// The waiting requests that a return would take from unanimity to a majority, or make fit again.
pub fn Model.eased_by(self, index: Int) -> List<Int> {
  specimen = @specimen_of(@returns[index].source)
  was = @specimens[specimen]
  now = Material { ..was, remaining: was.remaining + @returns[index].amount }
  List.filled_by(@requests.size, i => Int(i)).filter(i => {
    amount = @requests[i].amount
    @is_waiting(i)
      and @requests[i].specimen == specimen
      and (was.difficulty(amount), now.difficulty(amount)) is (1, 0) | (2, 0 | 1)
  })
}

fn Model.answer(edit self, index: Int, ruling: Ruling, actor: Int) -> Bool {
  Return { source, amount, entered_by, ruling: earlier } = copy @returns[index]
  if earlier is not none { return false }
  @returns[index].ruling = ruling
  if ruling is not :confirmed { return true }

  eased = @eased_by(index)
  @write(source, :returned, amount, actor)
  Material { original, remaining } = @specimens[@specimen_of(source)]
  for i in eased {
    @requests[i].set_votes_aside()
    @requests[i].taken_when_asked = original - remaining
  }

  actor != entered_by
}
