// The link to a promise, and the labels that go under its name.
import ../../share/book { Entry, place_label }

// The place in line has a span of its own, so that Plan can keep it on one line.
pub view SponsorLink(entry: Entry, ...a) {
  <a class="sponsor" href="/series/{entry.ticket.series_id}/promises/{entry.id}" ...>
    if entry.has_place_in_name() {
      "{entry.sponsor} " <span class="place">{place_label(entry.place)}</span>
    } else {
      {entry.sponsor}
    }
  </a>
}

pub view FirstSponsor(entry: Entry) {
  if entry.sponsor != entry.first_sponsor {
    <p class="first-sponsor muted">"first entered as {entry.first_sponsor}"</p>
  }
}

pub view MostPerGame(entry: Entry) {
  if entry.most_per_game is some(most) {
    <p class="most-per-game muted">"At most {most} a game"</p>
  }
}
