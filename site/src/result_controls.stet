// The producer's buttons for logging tonight's result, and for correcting an earlier one.
import calls
import icons { Icon }
import widgets/dialog
import widgets/menus
import ../../share/best_of_seven { GameNumber, Side }
import ../../src/results
import ../../src/series { Scoreboard }
import ./layout { Modal }
import ./scoreboard { score_in_words, team }
import ./words { mentions }

pub view LogResult(board: Scoreboard, game: GameNumber, unaired: Int) {
  live decision = calls.deciding_on(board.score)

  // This holds the game that was asked about, so the question goes if someone else answers it.
  var asking_about: GameNumber? = none

  // Otherwise it would come back if that game were reopened.
  task forget_question {
    restart on game

    @asking_about = none
  }

  <button on.click={@asking_about = game}>
    <Icon name={icons.flag}/>
    "Log the result"
  </button>
  if @asking_about == game {
    <Modal title="Who won Game {game}?" on.close={@asking_about = none}>
      if unaired > 0 {
        <p class="alert warning">
          "The list still has {mentions(unaired)} to go. What hasn't aired stays owed, and needs room in a later game."
        </p>
      }
      <div class="choices">
        for side in Side.all {
          <button
            aria-label="{team(board, side)} won"
            on.click={
              await Server.results.log(@decision.seen, side)
              @asking_about = none
            }
          >
            <strong>{team(board, side)}</strong>
            <small>{score_in_words(board, board.score.winners + [side])}</small>
          </button>
        }
      </div>
      <div class="row">
        <button class="end" autofocus on.click={@asking_about = none}>"Not yet"</button>
      </div>
    </Modal>
  }
}

pub view CorrectResult(board: Scoreboard) {
  live decision = calls.deciding_on(board.score)
  live played = board.score.winners.size

  fn give(game: GameNumber, winner: Text) {
    if await dialog.confirm("Did {winner} win Game {game}?", accept: "Change the result") {
      await Server.results.swap_winner(@decision.seen, game)
    }
  }

  fn reopen() {
    detail = "Its result is taken back. What aired in it stays logged."
    if await dialog.confirm("Reopen Game {@played}?", detail: detail, accept: "Reopen it") {
      await Server.results.reopen(@decision.seen)
    }
  }

  <menus.Menu class="ghost">
    view label() { "Correct a result" <Icon name={icons.chevron_down}/> }
    for i, winner in board.score.winners key i {
      loser = team(board, winner.other())
      <menus.MenuItem on.click={await give(i + 1, loser)}>
        "Give Game {i + 1} to {loser}"
      </menus.MenuItem>
    }
    <menus.MenuItem on.click={await reopen()}>"Reopen Game {@played}"</menus.MenuItem>
  </menus.Menu>
}
