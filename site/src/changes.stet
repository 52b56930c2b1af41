// Lists of what has been booked, moved, canceled and restored.
import locale
import ../../src/history { Change }
import ./wording

pub view BookHistory(changes: List<Change>) {
  <section id="history">
    <h2>"History"</h2>
    <ul class="list">
      for change in changes {
        <li>
          <div>
            {what_happened(change)}
            if change.kind is not :canceled {
              <small>
                "Ready {wording.full_date(change.ready)}, done by {wording.end_date(change.last_week)}"
              </small>
            }
          </div>
          <span class="muted">{locale.moment_date(change.at)}</span>
        </li>
      }
    </ul>
  </section>
}

pub view LatestChanges(changes: List<Change>) {
  <section id="latest">
    <h2>"Latest changes"</h2>
    if changes.is_empty() { <p class="muted">"Nobody has booked yet."</p> }
    <ul class="list">
      for change in changes {
        <li>
          <div>
            <a href="/books/{change.book_id}">{change.title}</a>
            <small>{what_happened(change)}</small>
          </div>
          <span class="muted">{locale.moment_date(change.at, :month_and_day)}</span>
        </li>
      }
    </ul>
  </section>
}

fn what_happened(change: Change) -> Text {
  match change.kind {
    :booked => "Booked by {change.by}"
    :moved => "Moved by {change.by}"
    :canceled => "Canceled by {change.by}"
    :restored => "Restored by {change.by}"
    :slid => "Moved for the editor's time off"
  }
}
