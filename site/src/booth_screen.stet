// Tonight's scripts in large type, for the announcers to read from a screen or from paper.
import icons { Icon }
import ../../share/best_of_seven
import ../../src/booth
import ../../src/series
import ./series_layout { SeriesLayout }

view Booth(id: Text) at "/series/{id}/booth" in SeriesLayout {
  live board = await Server.series.one(id)
  live reads = await Server.booth.reads(id)

  <title>"Booth"</title>
  <header>
    <h1>
      if best_of_seven.tonight(@board.score.winners) is some(game) {
        "To read in Game {game}"
      } else {
        "The series is over"
      }
    </h1>
    <button class="ghost" on.click={Window.print()}><Icon name={icons.printer}/>"Print"</button>
  </header>
  if @reads.is_empty() { <p class="empty">"There's nothing left to read."</p> }
  <ol class="reads">
    for i, line in @reads key i {
      <li class="card">
        <p class="times"><b>"{line.times}"</b> " to go"</p>
        <div>
          <h2>{line.sponsor}</h2>
          if line.script.is_blank() {
            <p class="muted">"There's no script, so just give their name."</p>
          } else {
            <p class="script">{line.script}</p>
          }
        </div>
      </li>
    }
  </ol>
}
