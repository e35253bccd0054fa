// The rows that the server saves. A form shows the message that follows each `where`.
import server/store
import ../share/material { Amount, Mass, Milligrams, Stock }
import ../share/spelling { comparison_key }

pub type UserName = Text
  where not it.is_blank() and it.char_count() <= 100, "Enter a name of up to 100 characters."

pub type Title = Text
  where not it.is_blank() and it.char_count() <= 120, "Fill this in, with up to 120 characters."

pub type Remarks = Text where it.char_count() <= 2_000, "Keep this to 2,000 characters."

pub type Reason = Text
  where not it.is_blank() and it.char_count() <= 2_000, "Say why, in up to 2,000 characters."

// ## Specimens

pub type CatalogNumber = Text
  where not it.is_blank() and it.char_count() <= 40, "Enter a number of up to 40 characters."

// The part that a manager types in.
pub data SpecimenDetails {
  catalog_number: CatalogNumber,
  name: Title,
  collection: Title,
  description: Remarks,
  original: Amount,  // the usable material, before anything was deducted
}

// What tells people which specimen is meant.
pub data Label { name: Title, catalog_number: CatalogNumber }

pub fn Label.text(self) -> Text { "{@name} ({@catalog_number})" }

pub fn SpecimenDetails.label(self) -> Label {
  Label { name: @name, catalog_number: @catalog_number }
}

pub data Specimen { details: SpecimenDetails, recorded_at: Moment }

// A rule keeps each new catalog number unique. If the index did, a store wouldn't open that has two
// which an earlier build told apart.
pub data SpecimenIndexes { catalog: store.Index<Text> }

pub SpecimenIndexes is store.Indexes<Text, Specimen> {
  fn add_keys(edit self, _id: Text, specimen: Specimen) {
    @catalog.add(comparison_key(specimen.details.catalog_number))
  }
}

pub data FormerNumberIndexes { catalog: store.Index<Text> }

pub FormerNumberIndexes is store.Indexes<(Text, Text), Moment> {
  fn add_keys(edit self, key: (Text, Text), _given_up_at: Moment) {
    @catalog.add(comparison_key(key.1))
  }
}

// ## Requests

// What a researcher asks for.
pub data Proposal {
  researcher: UserName,
  institution: Title,
  method: Title,
  purpose: Reason,
  amount: Amount,
}

pub data Request {
  specimen_id: Text,
  proposal: Proposal,
  // This goes up when what the curators are asked changes. Only votes on the latest one count.
  revision: Int = 1,
  entered_at: Moment,
  // How long the ledger was when this amount was asked for, or when a return last lowered its bar.
  lines_before: Int = 0,
  decision: Decision? = none,  // It's waiting until it has one.
}

// The field is saved under the name that it had when approvals were called cuts.
pub Request is store.Row { lines_before as "cuts_before" }

// Both are by the specimen's id.
pub data RequestIndexes { specimen: store.Index<Text>, waiting: store.Index<Text> }

pub RequestIndexes is store.Indexes<Int, Request> {
  fn add_keys(edit self, _number: Int, request: Request) {
    @specimen.add(request.specimen_id)
    if request.decision is none { @waiting.add(request.specimen_id) }
  }
}

// ## Votes

pub table Choice | verb: Str | past_tense: Str {
  approve        | "Approve" | "approved"
  oppose         | "Oppose"  | "opposed"
  abstain        | "Abstain" | "abstained"
}

pub data Ballot { choice: Choice, reason: Reason }

// `revision` and `remaining` are what the request and its specimen had when the vote was cast.
pub data Vote { ballot: Ballot, revision: Int, remaining: Mass, cast_at: Moment }

// ## Decisions

// An approval has the place of its line in the specimen's ledger.
pub type Outcome = approved(place: Int) | declined | withdrawn

// This keeps the specimen, material and curators that the request was judged on, as all may change.
pub data Decision {
  outcome: Outcome,
  note: Remarks,
  label: Label? = none,  // Decisions that were saved before this field was added have none.
  stock: Stock,
  committee: List<Text>,
  kept_seats: List<Text> = [],  // Those who had left the committee after opposing or abstaining.
  manager_id: Text,
  made_at: Moment,
}

// ## Samples

// What really came off the specimen.
pub data Cut { amount: Mass, reason: Remarks, manager_id: Text, made_at: Moment }

// An approved request's sample, which awaits its cut until it has one.
pub data Sample { specimen_id: Text, cut: Cut? = none }

// By the specimen's id.
pub data SampleIndexes { uncut: store.Index<Text> }

pub SampleIndexes is store.Indexes<Int, Sample> {
  fn add_keys(edit self, _number: Int, sample: Sample) {
    if sample.cut is none { @uncut.add(sample.specimen_id) }
  }
}

// ## The ledger

// Damage, a low weighing, or a cut that was made before the specimen was registered. One that
// a weighing found has its reading, and its note as the reason.
pub data Loss {
  amount: Amount,
  reason: Remarks,
  reading: Mass? = none,
  manager_id: Text,
  made_at: Moment,
} where reading is not none or not reason.is_blank()

pub type Cause = approval(request: Int) | excess(request: Int) | loss(Loss) | returned(number: Int)

// A line in a specimen's ledger: what changed its material, and what that left.
pub data Line { cause: Cause, left: Mass }

pub Line is store.Row {
  version = 2
  fn upgrade(take old: LineV1) -> Line { Line { cause: :approval(old.request), left: old.left } }
}

// A line as it was saved when a ledger had only approvals.
data LineV1 { request: Int, left: Mass }
pub LineV1 is store.Row

// ## Weighings

// `expected` is what the specimen should have weighed.
pub data Weighing {
  reading: Mass,
  expected: Milligrams,
  note: Remarks,
  manager_id: Text,
  made_at: Moment,
}

// ## Returns

pub table Ruling | title: Str  | tone: Literal {
  confirmed      | "Confirmed" | "success"
  rejected       | "Rejected"  | "danger"
  withdrawn      | "Withdrawn" | ""
}

pub data Answer { ruling: Ruling, note: Remarks, user_id: Text, made_at: Moment }

pub data Return {
  specimen_id: Text,
  against: Int,  // the place of a loss or an approval in that specimen's ledger
  amount: Amount,
  reason: Reason,
  manager_id: Text,
  entered_at: Moment,
  answer: Answer? = none,  // It's waiting until it has one.
}

// `line` totals the returns against each line that are confirmed or waiting, in hundredths of a
// milligram. `waiting` is by the specimen's id.
pub data ReturnIndexes { line: store.Index<(Text, Int)>, waiting: store.Index<Text> }

pub ReturnIndexes is store.Indexes<Int, Return> {
  fn add_keys(edit self, _number: Int, row: Return) {
    is_claimed = row.answer?.ruling is none | some(:confirmed)
    @line.add_amount((row.specimen_id, row.against), if is_claimed { row.amount.units } else { 0 })
    if row.answer is none { @waiting.add(row.specimen_id) }
  }
}

// ## Minutes

// `author` is the name that they had at the time.
pub data Entry {
  author_id: Text,
  author: Text,
  deed: Text,
  quote: Text,
  request: Int?,
  made_at: Moment,
}

// The rules find what a change has written by `made_at`.
pub data EntryIndexes { request: store.Index<Int>, made_at: store.Index<Moment> }

pub EntryIndexes is store.Indexes<Text, Entry> {
  fn add_keys(edit self, _id: Text, entry: Entry) {
    if entry.request is some(number) { @request.add(number) }
    @made_at.add(entry.made_at)
  }
}
