// The score of a series, and what has become of each of its seven games.
import ../../share/best_of_seven { GameNumber, Side, most_games, wins }
import ../../src/series { Scoreboard }

pub fn team(board: Scoreboard, side: Side) -> Text {
  if side is :first { board.matchup.first_team } else { board.matchup.second_team }
}

pub fn score_in_words(board: Scoreboard, winners: [Side]) -> Text {
  if winners.is_empty() { return "Best of seven" }
  (first, second) = (wins(winners, :first), wins(winners, :second))
  if first == second { return "Tied {first}–{second}" }
  leader = team(board, if first > second { :first } else { :second })
  verb = if best_of_seven.is_over(winners) { "won" } else { "ahead" }
  "{leader} {verb} {max(first, second)}–{min(first, second)}"
}

pub view ScoreBanner(board: Scoreboard) {
  <div class="scoreboard">
    <div class="score">
      <p class="caption">
        <span class="eyebrow">{board.matchup.title}</span>
        <span>{score_in_words(board, board.score.winners)}</span>
      </p>
      <p class="teams">
        <span>{board.matchup.first_team}</span>
        <b class="wins">"{wins(board.score.winners, :first)}"</b>
        <b class="wins">"{wins(board.score.winners, :second)}"</b>
        <span>{board.matchup.second_team}</span>
      </p>
    </div>
    <ol class="game-strip">
      for game in 1..=most_games { <GameLamp board={board} game={game}/> }
    </ol>
  </div>
}

view GameLamp(board: Scoreboard, game: GameNumber) {
  live status = best_of_seven.status(board.score.winners, game)

  <li class="lamp-{@status.name}">
    <b><span class="wide-only">"Game "</span>"{game}"</b>
    <small>
      if board.score.winners.get(game - 1) is some(winner) {
        {team(board, winner)}
      } else {
        {@status.label}
      }
    </small>
  </li>
}
