// The screen that's open during a game.
import locale
import time
import ../../share/best_of_seven { GameNumber }
import ../../src/account
import ../../src/promises
import ../../src/series
import ./new_promise { NewPromise }
import ./overdue { OverdueWarning }
import ./result_controls { CorrectResult, LogResult }
import ./risk { PromisesAtRisk, RidingOnTonight }
import ./rundown { Rundown }
import ./series_layout { SeriesLayout }
import ./standing { Totals }
import ./wall_calendar { wall_calendar }

view Tonight(id: Text) at "/series/{id}" in SeriesLayout {
  live me = await Server.account.me()
  live board = await Server.series.one(id)
  live book = await Server.promises.all(id)
  live tonight = best_of_seven.tonight(@book.winners)
  live is_producer = @me.may.has(:produce)

  <header>
    if @tonight is some(game) {
      <GameHeading game={game} date={@book.games[game - 1].date}/>
    } else {
      <h1>"The series is over"</h1>
    }
    if @is_producer and not @book.winners.is_empty() { <CorrectResult board={@board}/> }
    if @tonight is some(game) {
      if @is_producer {
        <LogResult board={@board} game={game} unaired={@book.planned_in(game)}/>
      }
      if @me.may.has(:sell) { <NewPromise id={id} book={@book}/> }
    }
  </header>
  <OverdueWarning book={@book}/>

  // On a phone these would push the list off the screen, and Promises has them too.
  <div class="wide-only"><Totals entries={@book.entries} winners={@book.winners}/></div>
  <div class="panels">
    if @tonight is some(game) {
      <div class="stack">
        <Rundown id={id} book={@book} game={game} may_log={@is_producer}/>
        <RidingOnTonight board={@board} book={@book} game={game}/>
      </div>
    }
    <PromisesAtRisk book={@book}/>
  </div>
}

view GameHeading(game: GameNumber, date: time.Date?) {
  live calendar = wall_calendar()

  <hgroup>
    if date is some(day) and @calendar.today is some(today) and day != today {
      <h1>"Up next: Game {game}"</h1>
      if day > today { <p>{locale.date(day, :full)}</p> }
    } else {
      <h1>"Tonight: Game {game}"</h1>
    }
  </hgroup>
}
