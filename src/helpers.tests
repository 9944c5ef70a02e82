// The helpers that scenes share. One that only a single file uses stays in that file.
import calls { Edit, Seen }
import test_tabs { BrowserTab, css }
import server/scenarios {
  Checkpoint, TestClient, anonymous, as_user, becomes_true, checkpoint, last_as_reply,
}
import ../share/best_of_seven { GameNumber, series_of }
import ../share/book { Book, Entry, Ticket }
import ../share/planner { Limit, in_short }
import ./account
import ./airings
import ./amendments
import ./people
import ./promises { Wording }
import ./reset
import ./results { Score }
import ./roles { Role }
import ./schedule { Schedule }
import ./series { Matchup }
import ./state { Mentions, Slots, SponsorName }

// ## People

// Returns the code in the newest mail to them, which starts with that or with a link that ends in
// it.
pub fn mailed_code(name: Str, since: Checkpoint) -> Text {
  to_them: Text = "MAIL {name.lower_ascii()}@example.com"
  expect becomes_true(20s, () => not since.outgoing_calls(to_them).is_empty())
  line = copy last_as_reply(since.outgoing_calls(to_them)).body.lines()[0]
  Text(line.cut('#').1 else line)
}

pub fn signed_in(name: Str) -> TestClient {
  signing_in = Server.account.sign_in("{name}@example.com", "a-password")
  as_user(name).with_login(anonymous().post_call(signing_in))
}

pub fn sign_in_by_form(tab: BrowserTab, name: Str, password: Str) {
  tab.type("Email", "{name}@example.com")
  tab.type("Password", password)
  tab.click("Sign in")
}

// Signs in the first producer, whom the settings in `play` add.
pub fn producer() -> TestClient { signed_in("pat") }

// Returns someone whom that producer has invited.
pub fn staff(name: Str, role: Role) -> TestClient {
  since = checkpoint()
  producer().send(Server.people.invite(name, "{name}@example.com", role))
  anonymous().send(Server.reset.set_password(mailed_code(name, since), "a-password"))
  signed_in(name)
}

pub fn id_of(name: Str) -> Text {
  everyone = producer().send(Server.people.list())
  copy (everyone.first_where(it => it.email == "{name}@example.com") else panic("not listed")).id
}

// ## A series and its games

pub const finals = Matchup { title: "Finals", first_team: "Ridge", second_team: "Harbor" }

// Sets up those finals with this many slots in each game, and returns their id.
pub fn new_series(pat: TestClient, slots: Slots, most_per_sponsor: Limit? = none) -> Text {
  pat.send(Server.series.create(finals, slots, most_per_sponsor))
}

// Returns Pat the producer, Sam from sales, and such a series.
pub fn empty_series(
  slots: Slots,
  most_per_sponsor: Limit? = none,
) -> (TestClient, TestClient, Text) {
  (pat, sam) = (producer(), staff("sam", :sales))
  id = new_series(pat, slots, most_per_sponsor)
  (pat, sam, id)
}

// The same, once Sam has oversold it by two. With three slots a game, the plan is
// AAA ABB BBB CCC CCD DDD EEE, and two of Echo's are left over.
pub fn sold_series() -> (TestClient, TestClient, Text) {
  (pat, sam, id) = empty_series(slots: 3)
  for (sponsor, mentions) in [("Acme", 4), ("Bolt", 5), ("Cola", 5), ("Dune", 4), ("Echo", 5)] {
    _ = sell(sam, id, sponsor, mentions)
  }

  (pat, sam, id)
}

pub fn swap_teams(pat: TestClient, id: Str) {
  was = pat.send(Server.series.one(id)).matchup
  swapped = Matchup { ..was, first_team: was.second_team, second_team: was.first_team }
  _ = pat.send(Server.series.rename(id, Edit.of(was, swapped)))
}

pub fn change_schedule(client: TestClient, id: Str, make_edit: fn(edit Schedule)) {
  was = client.send(Server.schedule.of(id))
  var now = copy was
  make_edit(edit now)
  _ = client.send(Server.schedule.save(id, Edit.of(was, now)))
}

pub fn set_slots(client: TestClient, id: Str, game: GameNumber, slots: Slots) {
  change_schedule(client, id, it => { it.games[game - 1].slots = slots })
}

pub fn set_game_limit(client: TestClient, id: Str, game: GameNumber, most: Limit?) {
  change_schedule(client, id, it => { it.games[game - 1].most_per_sponsor = most })
}

pub fn score_of(client: TestClient, id: Str) -> Score { client.send(Server.series.one(id)).score }

// Logs results such as "112", in which the first team, Ridge, won twice and then lost.
pub fn log_results(pat: TestClient, id: Str, games: Str) {
  for winner in series_of(games) {
    pat.send(Server.results.log(Seen.of(score_of(pat, id)), winner))
  }
}

// ## Selling and amending

pub fn sell(
  seller: TestClient,
  id: Str,
  sponsor: SponsorName,
  mentions: Mentions,
  most_per_game: Limit? = none,
) -> Entry {
  wording = Wording { sponsor, script: "Brought to you by {sponsor}." }
  seller.send(Server.promises.make(id, wording, mentions, most_per_game))
}

pub fn change_wording(seller: TestClient, id: Str, sponsor: Str, make_edit: fn(edit Wording)) {
  entry = entry_of(seller, id, sponsor)
  was = Wording { sponsor: entry.sponsor, script: entry.script }
  var now = copy was
  make_edit(edit now)
  _ = seller.send(Server.amendments.reword(id, entry.id, Edit.of(was, now)))
}

// Cuts a promise, from a screen that's up to date.
pub fn cut_to(seller: TestClient, id: Str, sponsor: Str, total: Int) {
  entry = entry_of(seller, id, sponsor)
  seller.send(Server.amendments.cut(id, entry.id, Seen.of(entry.balance()), total))
}

// Changes a promise's limit, from a screen that's up to date.
pub fn limit_to(seller: TestClient, id: Str, sponsor: Str, most: Limit?) {
  entry = entry_of(seller, id, sponsor)
  seller.send(Server.amendments.set_limit(id, entry.id, Seen.of(entry.shown_limit()), most))
}

// ## Airing

// Logs one mention, from a screen that's up to date.
pub fn air(client: TestClient, id: Str, sponsor: Str, game: GameNumber) {
  client.send(Server.airings.log(Seen.of(entry_of(client, id, sponsor).ticket), game))
}

// Marks the rest of tonight's list aired, from such a screen, and returns the tickets that it used.
pub fn air_the_rest(client: TestClient, id: Str) -> List<Ticket> {
  tickets = book_of(client, id).tickets_to_go()
  client.send(Server.airings.log_rest(id, Seen.of(tickets)))
  tickets
}

// Ticks each mention on each game's list, and then logs its result as `log_results` does.
pub fn play_games(pat: TestClient, id: Str, games: Str) {
  for winner in games.chars {
    book = book_of(pat, id)
    game = book.winners.size + 1
    for i, entry in book.entries {
      for _ in 0..entry.planned_in(game) {
        pat.send(Server.airings.log(Seen.of(book_of(pat, id).entries[i].ticket), game))
      }
    }

    log_results(pat, id, "{winner}")
  }
}

// ## Reading the book

pub fn book_of(client: TestClient, id: Str) -> Book { client.send(Server.promises.all(id)) }

// The oldest promise whose sponsor is spelled just so. Each helper that takes a sponsor means this
// one.
pub fn entry_of(client: TestClient, id: Str, sponsor: Str) -> Entry {
  book_of(client, id).entries.first_where(it => it.sponsor == sponsor) else panic("not listed")
}

pub fn standings(client: TestClient, id: Str) -> Text {
  book_of(client, id).entries.map(entry => entry.placement.standing.name).join(" ")
}

// Such as "Acme 2-2-1 Safe", which has the mentions that are planned in Games 1, 2 and 3.
pub fn plans(client: TestClient, id: Str) -> List<Text> {
  book_of(client, id).entries.map(it => "{it.name} {in_short(it.placement)}")
}

pub fn aired(client: TestClient, id: Str) -> List<Int> {
  book_of(client, id).entries.map(it => Int(it.aired))
}

// ## On the page

pub fn new_promise_form(seller: TestClient, id: Str) -> BrowserTab {
  tab = seller.open_tab("/series/{id}/promises")
  tab.click("New promise")
  tab
}

pub fn limit_form(seller: TestClient, id: Str, sponsor: Str) -> BrowserTab {
  tab = seller.open_tab("/series/{id}/promises/{entry_of(seller, id, sponsor).id}")
  tab.click("Change limit")
  tab
}

// Fills in New promise, and returns its preview.
pub fn preview(tab: BrowserTab, sponsor: Str, mentions: Str, limit: Str) -> Text {
  tab.type("Mentions promised", mentions)
  tab.type("Most per game", limit)
  tab.type("Sponsor", sponsor)
  previewed(tab)
}

pub fn previewed(tab: BrowserTab) -> Text { tab.texts(css("dialog [role=status]")).join("") }

pub fn mark_the_rest(tab: BrowserTab) {
  tab.click("Mark the rest aired")
  tab.click("Mark as aired")
}

pub fn column(tab: BrowserTab, number: Int) -> List<Text> {
  tab.texts(css("tbody tr > :nth-child({number})"))
}

pub fn filter_by(tab: BrowserTab, heading: Str, choice: Str) {
  tab.click("Filter by {heading}")
  tab.click(choice)
}

// Whether the parts of a drawing are as large as these numbers say, to within `slack` pixels.
pub fn is_to_scale(pixels: [F64], numbers: [F64], slack: F64) -> Bool {
  unit = pixels.sum() / numbers.sum()
  pixels.size == numbers.size
    and List.filled_by(pixels.size, i => pixels[i] - numbers[i] * unit).all(it => it.abs() <= slack)
}
