// The whole register's history, with the payment runs' steps for those who may see them.
import ../../src/account
import ../../src/activity
import ./layout { Shell }
import ./timeline { Timeline }

view ActivityScreen(before: Text? = none) at "/activity" in Shell {
  live page = await Server.activity.all(before)
  live me = await Server.account.me()

  <title>"Activity"</title>
  <header>
    <hgroup>
      <h1>"Activity"</h1>
      <p>
        "Everything that has been done to the register"
        if @me.may.has(:read_runs) {
          ", and each payment run's loading, approval and cancellation"
        }
        ". Nobody can edit or remove an entry."
      </p>
    </hgroup>
  </header>
  if @page.entries.is_empty() { <p class="empty">"Nothing has happened yet."</p> }
  <Timeline entries={@page.entries} names_subject/>
  <nav class="row" aria-label="Pages">
    if before is not none { <a href="/activity">"Newest"</a> }
    if @page.next is some(next) { <a href="/activity?before={next}" class="end">"Older"</a> }
  </nav>
}
