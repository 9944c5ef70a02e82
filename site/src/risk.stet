// The promises that aren't safe, and how tonight's result would change that.
import locale
import ../../share/best_of_seven { GameNumber, Side, chance_of }
import ../../share/book { Book, Entry, Tally }
import ../../share/stakes { Stakes }
import ../../src/series { Scoreboard }
import ./promise_labels { SponsorLink }
import ./scoreboard { team }
import ./standing { Meter, StandingBadge, outlook }

pub view PromisesAtRisk(book: Book) {
  live entries = book.entries.filter(it => it.placement.standing is :at_risk | :no_room | :short)
  live is_over = best_of_seven.is_over(book.winners)

  <div class="card stack">
    <h2>
      if @is_over { "Promises that fell short" } else { "Promises at risk" }
    </h2>
    if @entries.is_empty() {
      <p class="muted">
        if @is_over {
          "None. Nothing is owed."
        } else {
          "None. All that's owed fits into certain games."
        }
      </p>
    } else {
      <ul class="list at-risk">
        for entry in @entries { <RiskRow entry={entry} winners={book.winners}/> }
      </ul>
    }
  </div>
}

view RiskRow(entry: Entry, winners: List<Side>) {
  <li>
    <div class="risk">
      <p class="title"><b><SponsorLink entry={entry}/></b> <StandingBadge entry={entry}/></p>
      <Meter tally={Tally([entry])}/>
      <p class="title">
        <small>{outlook(entry.placement)}</small>
        if entry.placement.standing is :at_risk and entry.placement.last_game() is some(game) {
          <Odds winners={winners} game={game} names_game={true}/>
        }
      </p>
    </div>
  </li>
}

pub view Odds(winners: List<Side>, game: GameNumber, names_game: Bool = false) {
  <small
    class="odds"
    tabindex="0"
    data-tip="The chance of a Game {game}, if each game is a coin toss"
  >
    "{locale.percent(chance_of(winners, game))} chance"
    if names_game { " of Game {game}" }
  </small>
}

pub view RidingOnTonight(board: Scoreboard, book: Book, game: GameNumber) {
  <div class="card stack">
    <hgroup>
      <h2>"Riding on Game {game}"</h2>
      <p>"Supposing that the whole list airs."</p>
    </hgroup>
    <div class="outcomes">
      for side in Side.all {
        <Outcome winner={team(board, side)} stakes={Stakes(book, game, side)}/>
      }
    </div>
  </div>
}

view Outcome(winner: Text, stakes: Stakes) {
  <div class="outcome">
    <h3 class="eyebrow">"A win for {winner}"</h3>
    <p>
      if stakes.ends_series {
        "The series ends."
      } else if stakes.newly_certain_game is some(game) {
        "Game {game} becomes certain."
      } else {
        "No more games become certain."
      }
    </p>
    if not stakes.made_safe.is_empty() {
      <p class="success">"Made safe: {locale.list(stakes.made_safe)}"</p>
    }
    if not stakes.left_short.is_empty() {
      <p class="danger">"Left short: {locale.list(stakes.left_short)}"</p>
    }
  </div>
}
