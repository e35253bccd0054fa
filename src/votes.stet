// Curators' votes, and their reasons.
import calls { Seen }
import json { Json }
import server/backend { Tx, User }
import ../share/material { Mass, Stock }
import ./access
import ./minutes
import ./notices
import ./records { Ballot, Choice, Request, Vote }
import ./state { State }

// What a curator has in front of them as they vote. With `earlier` in it, a vote that arrives late
// can't replace a newer one.
pub data Question { number: Int, revision: Int, stock: Stock, earlier: Ballot? }

fn Question.new(db: State, number: Int, request: Request, curator_id: Str) -> Question {
  Question {
    number,
    revision: request.revision,
    stock: db.stock(request.specimen_id),
    earlier: db.votes.get((number, curator_id))?.ballot,
  }
}

// Replaces the curator's earlier vote, if they have one.
export mutation cast(edit db: State, edit tx: Tx, seen: Seen<Question>, ballot: Ballot) {
  claim if succeeds {
    db.votes.row((seen.value.number, tx.user_id)) is some(saved)
      and saved.ballot == ballot
      and saved.revision == seen.value.revision
  }

  claim every key: (Int, Text) {
    key == (seen.value.number, tx.user_id) or db.votes.row(key) == (old db).votes.row(key)
  }

  number = seen.value.number
  request = access.request_to_vote_on(db, tx.user_id, number)
  question = Question(db, number, request, tx.user_id)
  seen.check_unchanged(
    question,
    "The request, its specimen or your vote has changed. Look again before you vote.",
  )

  vote = Vote {
    ballot,
    revision: request.revision,
    remaining: question.stock.remaining,
    cast_at: tx.now,
  }

  db.votes.put((number, tx.user_id), vote)
  deed = "{in_minutes(ballot.choice)} request {number}"
  minutes.record(edit db, edit tx, deed, request: number, quote: ballot.reason)
}

table in_minutes(choice: Choice) -> Str {
  :approve => "voted for"
  :oppose  => "voted against"
  :abstain => "abstained on"
}

// Saves a waiting request as its next revision, on which no vote so far counts, and asks the
// committee again. `deed` and `quote` say why, in the minutes.
pub fn set_aside(
  edit db: State,
  edit tx: Tx,
  number: Int,
  take request: Request,
  deed: Str,
  quote: Str = "",
) {
  request.revision += 1
  db.requests.put(number, request)
  minutes.record(edit db, edit tx, deed, request: number, quote: quote)
  notices.ask_for_votes(db, edit tx, number)
}

// Whether a vote counts, or else why not.
pub type VoteStatus = counts | request_changed | left_committee | seat_kept

pub data ShownVote { ballot: Ballot, status: VoteStatus, remaining: Mass, cast_at: Moment }

// A page that was opened before an upgrade still reads it by that name.
pub ShownVote is Json { status as "weight" }

pub data Voter { key id: Text, name: Text, vote: ShownVote? }

// `question` is none unless the user may vote.
pub data RollCall { voters: List<Voter>, question: Question? }

// Lists the committee, and then anyone who voted and has left it.
export query roll_call(user: User, db: State, number: Int) -> RollCall {
  request = access.request(db, number)
  (committee, kept_seats) = (db.committee_for(request), db.kept_seats(number, request))
  former = db.voters_on(number).filter(id => not committee.has(id))
  voters = (committee + former).map(id => Voter {
    id,
    name: db.name_of(id),
    vote: db.votes.get((number, id)).map(vote => {
      is_current = vote.revision == request.revision
      ShownVote(vote, status_of(committee.has(id), kept_seats.has(id), is_current))
    }),
  })

  may_vote = request.decision is none and access.may_vote(db, user.id)
  RollCall {
    voters,
    question: if may_vote { Question(db, number, request, user.id) } else { none },
  }
}

fn ShownVote.new(vote: Vote, status: VoteStatus) -> ShownVote {
  ShownVote { ballot: vote.ballot, status, remaining: vote.remaining, cast_at: vote.cast_at }
}

table status_of(is_on_committee: Bool, keeps_seat: Bool, is_current: Bool) -> VoteStatus {
  false | true  | _     => :seat_kept
  false | false | _     => :left_committee
  true  | _     | false => :request_changed
  true  | _     | true  => :counts
}
