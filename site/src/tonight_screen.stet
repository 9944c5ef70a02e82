// The screen that's open during a game.
import ../../share/best_of_seven
import ../../src/account
import ../../src/series
import ./result_controls { CorrectResult, LogResult }
import ./series_layout { SeriesLayout }

view Tonight(id: Text) at "/series/{id}" in SeriesLayout {
  live me = await Server.account.me()
  live board = await Server.series.one(id)
  live tonight = best_of_seven.tonight(@board.score.winners)

  <header>
    <h1>
      if @tonight is some(game) { "Tonight: Game {game}" } else { "The series is over" }
    </h1>
    if @me.may.has(:produce) {
      if not @board.score.winners.is_empty() { <CorrectResult board={@board}/> }
      if @tonight is some(game) { <LogResult board={@board} game={game}/> }
    }
  </header>
}
