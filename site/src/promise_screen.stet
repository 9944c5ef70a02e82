// One promise, with all that has happened to it.
import calls
import icons { Icon }
import locale
import widgets/menus
import ../../share/best_of_seven { games_reached, most_games }
import ../../share/book { Book, Entry }
import ../../share/planner { Limit }
import ../../src/account
import ../../src/airings
import ../../src/promises
import ./amendment_forms { Amendments }
import ./log_screen { LogTable }
import ./logging
import ./overdue { OverdueWarning }
import ./promise_labels { FirstSponsor, MostPerGame }
import ./series_layout { SeriesLayout }
import ./standing { StandingBadge, Totals, outlook_of }
import ./words { mentions }

view OnePromise(
  id: Text,
  promise_id: Text,
) at "/series/{id}/promises/{promise_id}" in SeriesLayout {
  live me = await Server.account.me()
  live book = await Server.promises.all(id)
  live logged = await Server.airings.all(id)
  live is_producer = @me.may.has(:produce)

  if @book.entries.first_where(it => it.id == promise_id) is some(entry) {
    <title>{entry.name}</title>
    <header>
      <hgroup>
        <h1>{entry.name}</h1>
        <FirstSponsor entry={entry}/>
        <MostPerGame entry={entry}/>
        <p><StandingBadge entry={entry}/> " {outlook_of(entry)}"</p>
      </hgroup>
      if @me.may.has(:sell) {
        // The limit form starts with this promise's limit as its text. The key starts it afresh for
        // another promise, so that one's text can't be saved over another's. The compiler insists.
        <Amendments key={entry.id} series_id={id} book={@book} entry={entry}/>
      }
      if @is_producer and entry.owed > 0 { <LogAiring book={@book} entry={entry}/> }
    </header>
    <OverdueWarning book={@book}/>
    <Totals entries={[entry]} winners={@book.winners}/>
    <div class="facts">
      <ScriptCard script={entry.script}/>
      <GamesCard book={@book} entry={entry}/>
      <HistoryCard entry={entry}/>
    </div>
    <h2>"Airings"</h2>
    <LogTable
      logged={@logged.filter(it => it.promise_id == promise_id)}
      may_take_back={@is_producer}
    />
  } else {
    <h1>"There's no such promise."</h1>
  }
}

// For a mention that wasn't on the list, or that nobody logged before its game ended.
view LogAiring(book: Book, entry: Entry) {
  live decision = calls.deciding_on(entry.ticket)

  <menus.Menu>
    view label() { "Log an airing" <Icon name={icons.chevron_down}/> }
    for game in 1..=games_reached(book.winners) {
      <menus.MenuItem on.click={await logging.log_one(entry.name, @decision.seen, game)}>
        "In Game {game}"
        if book.free[game - 1] == 0 { " (full)" }
      </menus.MenuItem>
    }
  </menus.Menu>
}

view ScriptCard(script: Text) {
  <div class="card stack">
    <h2>"Script"</h2>
    if script.is_blank() {
      <p class="muted">"There's no script yet."</p>
    } else {
      <p class="script">{script}</p>
    }
  </div>
}

view GamesCard(book: Book, entry: Entry) {
  <div class="card stack">
    <h2>"Game by game"</h2>
    if entry.aired + entry.placement.by_game.sum() == 0 {
      <p class="muted">"It isn't in any game."</p>
    }
    <ul class="list by-game">
      for game in 1..=most_games if entry.aired_in(game) + entry.planned_in(game) > 0 {
        <li>
          <div>"Game {game} "</div>
          if entry.aired_in(game) > 0 {
            <span class="badge primary">"{entry.aired_in(game)} aired"</span>
          }
          if best_of_seven.status(book.winners, game) is :if_necessary {
            <span class="badge warning">"{entry.planned_in(game)} if necessary"</span>
          } else if entry.planned_in(game) > 0 {
            <span class="badge success">"{entry.planned_in(game)} to come"</span>
          }
        </li>
      }
    </ul>
  </div>
}

fn figure(limit: Limit?) -> Text {
  if limit is some(most) { "{most}" } else { "no limit" }
}

view HistoryCard(entry: Entry) {
  <div class="card stack">
    <h2>"History"</h2>
    <ul class="list history">
      <li>
        <div>
          <p>"{entry.seller} promised {mentions(entry.first_promised)}"</p>
          <small><time>{locale.date_time(entry.made_at)}</time></small>
        </div>
      </li>
      for i, amendment in entry.amendments key i {
        <li>
          <div>
            <p>
              match amendment.terms {
                :cut(from, to) => "{amendment.by} cut it from {from} to {to}"
                :sponsor(from, to) => "{amendment.by} changed the sponsor from {from} to {to}"
                :limit(
                  from, to,
                ) => "{amendment.by} changed the most per game from {figure(from)} to {figure(to)}"
              }
            </p>
            <small><time>{locale.date_time(amendment.at)}</time></small>
          </div>
        </li>
      }
    </ul>
  </div>
}
