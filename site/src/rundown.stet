// Tonight's list, on which the producer ticks off each mention as it airs.
import calls
import icons { Icon }
import widgets/dialog
import ../../share/best_of_seven { GameNumber }
import ../../share/book { Book, Entry }
import ./logging
import ./promise_labels { SponsorLink }
import ./words { mentions }

pub view Rundown(id: Text, book: Book, game: GameNumber, may_log: Bool) {
  live entries = book.entries_in(game)

  // This sends the list that it asked about, so the server refuses it if that has changed since.
  fn mark_the_rest() {
    tickets = book.tickets_to_go()
    count = mentions(tickets.size)
    if await dialog.confirm("Mark {count} as aired in Game {game}?", accept: "Mark as aired") {
      await logging.log_rest(id, tickets)
    }
  }

  <div class="card stack">
    <hgroup>
      <h2>"The list"</h2>
      <p>
        "{book.aired_in(game)} aired · {book.planned_in(game)} to go · {book.open_in(game)} open"
      </p>
    </hgroup>
    if book.entries.is_empty() {
      <p class="empty">"This list fills up as sales staff enter what each sponsor is owed."</p>
    } else if @entries.is_empty() {
      <p class="empty">"No mentions are planned for this game."</p>
    }
    <ol class="list rundown">
      for entry in @entries {
        <RundownRow entry={entry} game={game} may_log={may_log}/>
      }
    </ol>
    if may_log and book.planned_in(game) > 0 {
      <button class="the-rest" on.click={await mark_the_rest()}>
        <Icon name={icons.check_check}/>
        "Mark the rest aired"
      </button>
    }
    if may_log and not book.entries.is_empty() {
      <small class="muted">"If something else aired, log it from its page in Promises."</small>
    }
  </div>
}

view RundownRow(entry: Entry, game: GameNumber, may_log: Bool) {
  live decision = calls.deciding_on(entry.ticket)
  live aired = entry.aired_in(game)
  live total = @aired + entry.planned_in(game)

  <li class.done={@aired == @total}>
    <div class="read">
      <h3><SponsorLink entry={entry}/></h3>
      if not entry.script.is_blank() { <p class="muted">{entry.script}</p> }
      <p class="progress">
        for i in 0..@total { <i class.lit={i < @aired}></i> }
        <small>"{@aired} of {@total} aired"</small>
      </p>
    </div>
    if @aired == @total {
      <span class="badge primary"><Icon name={icons.check}/>"Done"</span>
    } else if may_log {
      <button
        class="primary"
        aria-label="Mark aired: {entry.name}"
        on.click={await logging.log_one(entry.name, @decision.seen, game)}
      >
        <Icon name={icons.mic}/>
        "Mark aired"
      </button>
    }
  </li>
}
