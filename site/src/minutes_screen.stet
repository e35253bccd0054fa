// Who did what, and when.
import locale
import ../../src/minutes { Minute }
import ./layout { Shell }

view MinutesScreen(before: Text? = none) at "/minutes" in Shell {
  live page = await Server.minutes.latest(before)

  <title>"Minutes"</title>
  <header>
    <hgroup>
      <h1>"Minutes"</h1>
      <p>
        "Every vote, decision, cut, loss, weighing, return and change of curator or manager. Nobody can alter these."
      </p>
    </hgroup>
  </header>
  if @page.minutes.is_empty() { <p class="empty">"Nothing has happened yet."</p> }
  <Timeline entries={@page.minutes} has_links={true}/>
  <PageLinks address="/minutes" before={before} next={@page.next}/>
}

// For a screen at `address` that takes `before`, which says where its page of entries starts.
pub view PageLinks(address: Href, before: Text?, next: Text?) {
  if before is not none or next is not none {
    <nav class="row" aria-label="Pages of entries">
      if before is not none { <a href={address}>"Newest entries"</a> }
      if next is some(cursor) {
        <a href="{address}?before={cursor}" class="end">"Older entries"</a>
      }
    </nav>
  }
}

pub view Timeline(entries: List<Minute>, has_links: Bool = false) {
  <ol class="timeline">
    for entry in entries {
      <li>
        <small class="muted">{locale.date_time(entry.made_at)}</small>
        <div>
          <p>
            <strong>{entry.author}</strong>
            if entry.author_now != entry.author { " (now {entry.author_now})" }
            " {entry.deed}. "
            if has_links and entry.request is some(number) {
              <a href="/requests/{number}" aria-label="Open request {number}">"Open"</a>
            }
          </p>
          if not entry.quote.is_blank() { <blockquote class="prose">{entry.quote}</blockquote> }
        </div>
      </li>
    }
  </ol>
}
