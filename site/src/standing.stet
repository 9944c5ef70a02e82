// The words, badges and bars that say how promises stand.
import ../../share/best_of_seven { Side }
import ../../share/book { Entry, Tally }
import ../../share/planner { Placement, Standing }
import ./words { mentions }

pub table tone(standing: Standing) -> Literal {
  :settled           => "primary"
  :safe              => "success"
  :at_risk           => "warning"
  :no_room or :short => "danger"
}

// Says why a promise stands as it does.
pub fn outlook(placement: Placement) -> Text {
  last_game = placement.last_game() else 0
  words: Text = match placement.standing {
    :settled => "Nothing owed"
    :safe => "Done by Game {last_game}"
    :at_risk => {
      uncertain = placement.by_game.sum() - placement.certain
      "Needs Game {last_game}, with {mentions(uncertain)} uncertain"
    }
    :no_room => "{mentions(placement.unplaced)} won't fit, even in seven games"
    :short => "{mentions(placement.unplaced)} never aired"
  }

  if placement.is_held_back { "{words}. Held back by a limit" } else { words }
}

pub fn outlook_of(entry: Entry) -> Text {
  if not entry.is_delivered_as_cut() { return outlook(entry.placement) }
  "{entry.aired} aired of {entry.first_promised} first promised"
}

pub fn verdict(placement: Placement) -> Text { "{placement.standing.label}. {outlook(placement)}." }

// How a promise would stand if a form were sent.
pub view Preview(placement: Placement) {
  <p class="alert {tone(placement.standing)}">{verdict(placement)}</p>
}

pub view StandingBadge(entry: Entry) {
  live color: Literal = if entry.promised == 0 { "muted" } else { tone(entry.placement.standing) }

  <span class="badge {@color}">{entry.status()}</span>
}

// The figures beside a meter say the same thing, so screen readers skip it.
pub view Meter(tally: Tally) {
  <div class="meter" aria-hidden="true">
    if tally.aired > 0 {
      <span class="fill-aired" style.flex-grow={tally.aired}></span>
    }
    if tally.certain > 0 {
      <span class="fill-certain" style.flex-grow={tally.certain}></span>
    }
    if tally.uncertain > 0 {
      <span class="fill-uncertain" style.flex-grow={tally.uncertain}></span>
    }
    if tally.unplaced > 0 {
      <span class="fill-unplaced" style.flex-grow={tally.unplaced}></span>
    }
  </div>
}

pub view Totals(entries: List<Entry>, winners: List<Side>) {
  live tally = Tally(entries)

  <div class="card totals">
    <p class="equation">
      <span><b>{@tally.promised().with_commas()}</b> " promised"</span>
      " = "
      <span><b>{@tally.aired.with_commas()}</b> " aired"</span>
      " + "
      <span><b>{@tally.owed().with_commas()}</b> " owed"</span>
    </p>
    <div class="breakdown">
      <Meter tally={@tally}/>
      <ul class="legend">
        <li><i class="fill-aired"></i>"{@tally.aired} aired"</li>
        if best_of_seven.is_over(winners) {
          <li><i class="fill-unplaced"></i>"{@tally.unplaced.with_commas()} never aired"</li>
        } else {
          <li><i class="fill-certain"></i>"{@tally.certain} in certain games"</li>
          <li><i class="fill-uncertain"></i>"{@tally.uncertain} in games that may not happen"</li>
          <li><i class="fill-unplaced"></i>"{@tally.unplaced.with_commas()} with no room"</li>
        }
      </ul>
    </div>
  </div>
}
