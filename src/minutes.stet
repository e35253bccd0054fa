// The minutes say who did what, and when. Each entry keeps the words that it was written in, so
// renaming a person or a specimen doesn't rewrite the past.
import server/backend { Tx, User }
import ./records { Entry }
import ./state { State }

// `deed` follows the caller's name, as in "entered request 4". `quote` is in their own words.
pub fn record(edit db: State, edit tx: Tx, deed: Str, request: Int? = none, quote: Str = "") {
  entry = Entry {
    author_id: tx.user_id,
    author: db.name_of(tx.user_id),
    deed,
    quote,
    request,
    made_at: tx.now,
  }

  db.minutes.insert(tx.new_id(), entry)
}

pub spec fn are_kept(before: State, after: State) -> Bool {
  every id: Text {
    if before.minutes.row(id) is some(entry) { after.minutes.row(id) == entry }
  }
}

// Each entry that's new was written by this user at this time.
pub spec fn are_signed(before: State, after: State, user_id: Str, now: Moment) -> Bool {
  every id: Text {
    if before.minutes.row(id) is none and after.minutes.row(id) is some(entry) {
      entry.author_id == user_id
        and entry.made_at == now
        and after.names.row(user_id) == entry.author
    }
  }
}

pub data Minute {
  key id: Text,
  author: Text,
  author_now: Text,  // Anyone can take any name for a while, so `author` alone could mislead.
  deed: Text,
  quote: Text,
  request: Int?,
  made_at: Moment,
}

fn Minute.new(db: State, id: Str, entry: Entry) -> Minute {
  Entry { author_id, author, deed, quote, request, made_at } = entry
  Minute { id, author, author_now: db.name_of(author_id), deed, quote, request, made_at }
}

// `next` is what to pass as `before` for the following page, if there is one.
pub data MinutesPage { minutes: List<Minute>, next: Text? }

const page_size = 50

// Newest first.
export query latest(_: User, db: State, before: Text?) -> MinutesPage {
  page = db.minutes.all()
    .reversed()
    .page(before else "", page_size, (id, entry) => Minute(db, id, entry))
  MinutesPage { minutes: page.items, next: page.next }
}

// Newest first. A curator can add to these without end, by changing their vote.
export query of_request(_: User, db: State, number: Int, before: Text?) -> MinutesPage {
  entries = db.minutes.all_with_key(it => it.request, number).reversed()
  page = entries.page(before else "", page_size, (id, entry) => Minute(db, id, entry))
  MinutesPage { minutes: page.items, next: page.next }
}
