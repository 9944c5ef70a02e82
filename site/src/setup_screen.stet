// Where a producer sets each game's slots, limit and date, and corrects names.
import editing { Draft }
import widgets/toasts
import ../../share/best_of_seven { Side }
import ../../src/schedule { Schedule }
import ../../src/series { Matchup }
import ./layout { Field }
import ./series_layout { SeriesLayout }

view Setup(id: Text) at "/series/{id}/setup" in SeriesLayout {
  live board = await Server.series.one(id)
  live saved = await Server.schedule.of(id)

  <title>"Setup · {@board.matchup.title}"</title>
  <h1>"Setup"</h1>
  <div class="columns">
    <GamesForm id={id} saved={@saved} winners={@board.score.winners}/>
    <NamesForm id={id} matchup={@board.matchup}/>
  </div>
}

view GamesForm(id: Text, saved: Schedule, winners: List<Side>) {
  var draft = Draft.of(saved)

  <form
    class="card wide"
    edits={edit @draft}
    key={id}
    on.submit={
      await Server.schedule.save(id, form)
      toasts.show("The games are saved, and the plan is up to date.", kind: :success)
    }
  >
    <hgroup>
      <h2>"Games"</h2>
      <p>"Making a certain game smaller, or changing its limit, can put a safe promise at risk."</p>
    </hgroup>
    <div class="games">
      <div class="game muted" aria-hidden="true">
        <span></span>
        <span>"Mentions that fit"</span>
        <span>"Most per sponsor"</span>
        <span>"Date, if known"</span>
      </div>
      for i, game in saved.games {
        <div class="game">
          <p>
            <b>"Game {game.number} "</b>
            <small class="muted wide-only">
              {best_of_seven.status(winners, game.number).label}
            </small>
          </p>
          <div>
            <input
              type="number"
              aria-label="Mentions in Game {game.number}"
              value={edit @draft.games[i].slots}
            />
          </div>
          <div>
            <input
              type="number"
              aria-label="Most per sponsor in Game {game.number}"
              placeholder="Any"
              value={edit @draft.games[i].most_per_sponsor}
            />
          </div>
          <div>
            <input
              type="date"
              aria-label="Date of Game {game.number}"
              value={edit @draft.games[i].date}
            />
          </div>
        </div>
      }
    </div>
    <footer><button class="primary">"Save games"</button></footer>
  </form>
}

view NamesForm(id: Text, matchup: Matchup) {
  var draft = Draft.of(matchup)

  <form
    class="card"
    edits={edit @draft}
    key={id}
    on.submit={
      await Server.series.rename(id, form)
      toasts.show("The names are saved.", kind: :success)
    }
  >
    <h2>"Names"</h2>
    <Field label="Name of the series" value={edit @draft.title} required/>
    <Field label="First team" value={edit @draft.first_team} required/>
    <Field label="Second team" value={edit @draft.second_team} required/>
    <footer><button>"Save names"</button></footer>
  </form>
}
