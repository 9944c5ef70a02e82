// Runs generated steps on the real server and on a plain model of NOTES.md, and compares all that
// the screens are sent. The model calls none of the program's code, so they can't share a mistake.
import calls { Edit, Seen }
import server/scenarios { TestClient, kill, start }
import ../share/best_of_seven { GameNumber, Side }
import ../share/book { Amendment, Ticket }
import ../share/planner { Limit }
import ./airings
import ./amendments
import ./booth
import ./helpers {
  aired, book_of, new_series, producer, score_of, sell, set_game_limit, set_slots, staff,
}
import ./main { play }
import ./promises { Wording }
import ./results

data ModelPromise {
  sponsor: Text,
  promised: Int,
  first_terms: (Text, Int),
  most_per_game: Int?,
  history: List<Text> = [],
}

data ModelAiring { promise: Int, game: Int, ticket: Ticket, counts: Bool = true }

data Model {
  winners: List<Side> = [],
  slots: [Int; 7] = [3; 7],
  most_per_sponsor: [Int?; 7] = [none; 7],
  promises: List<ModelPromise> = [],
  log: List<ModelAiring> = [],
}

fn has_ended(winners: [Side]) -> Bool { Side.all.any(side => winners.count(it => it == side) == 4) }

fn fewest_games(winners: [Side]) -> Int {
  if has_ended(winners) { return winners.size }
  min(fewest_games(winners + [Side.first]), fewest_games(winners + [Side.second]))
}

fn has_reached(winners: [Side], game: Int) -> Bool {
  game <= winners.size or (game == winners.size + 1 and not has_ended(winners))
}

fn Model.aired(self, promise: Int) -> Int { @log.count(it => it.counts and it.promise == promise) }
fn Model.owed(self, promise: Int) -> Int { @promises[promise].promised - @aired(promise) }

fn Model.free(self, game: Int) -> Int {
  @slots[game - 1] - @log.count(it => it.counts and it.game == game)
}

// This is enough for the spellings that the steps use.
fn plainly(sponsor: Str) -> Text {
  sponsor.lower_ascii().replace("’", "'").replace("\u{a0}", " ").replace("  ", " ")
}

fn Model.has_same_sponsor(self, promise: Int, other: Int) -> Bool {
  plainly(@promises[promise].sponsor) == plainly(@promises[other].sponsor)
}

data ModelMention { promise: Int, game: Int }

// Whether one more of this promise's mentions can join those that have aired or are planned.
fn Model.limits_allow(self, planned: [ModelMention], promise: Int, game: Int) -> Bool {
  in_game = @log.filter(it => it.counts and it.game == game).map(it => it.promise)
    + planned.filter(it => it.game == game).map(it => it.promise)
  sponsors_own = in_game.count(it => @has_same_sponsor(promise, it))
  if @most_per_sponsor[game - 1] is some(most) and sponsors_own >= most { return false }
  not (@promises[promise].most_per_game is some(most)
    and in_game.count(it => it == promise) >= most)
}

// Offers each promise the free slots one at a time, oldest promise and earliest slot first.
fn Model.plan(self) -> List<ModelMention> {
  var planned = List<ModelMention>()
  if has_ended(@winners) { return [] }
  for promise in 0..@promises.size {
    for game in @winners.size + 1..=7 {
      while planned.count(it => it.promise == promise) < @owed(promise)
          and planned.count(it => it.game == game) < @free(game)
          and @limits_allow(planned, promise, game) {
        planned.push(ModelMention { promise, game })
      }
    }
  }

  planned
}

// The game of each mention that this promise gets.
fn Model.games_of(self, promise: Int) -> List<Int> {
  @plan().filter(it => it.promise == promise).map(it => it.game)
}

fn Model.standing(self, promise: Int) -> Str {
  games = @games_of(promise)
  if @promises[promise].promised == 0 { return "Withdrawn" }
  if @aired(promise) == @promises[promise].first_terms.1 { return "Delivered" }
  if @owed(promise) == 0 { return "Delivered as cut" }
  if has_ended(@winners) { return "Short" }
  if games.size < @owed(promise) { return "No room" }
  if games.all(game => game <= fewest_games(@winners)) { "Safe" } else { "At risk" }
}

// In some game it left a slot that no older promise had, though it had more mentions to place.
fn Model.is_held_back(self, promise: Int) -> Bool {
  if @standing(promise) != "At risk" and @standing(promise) != "No room" { return false }
  (planned, games) = (@plan(), @games_of(promise))
  for game in @winners.size + 1..=7 {
    if planned.count(it => it.game == game and it.promise <= promise) < @free(game)
        and games.count(it => it <= game) < @owed(promise) {
      return true
    }
  }

  false
}

fn Model.name(self, promise: Int) -> Text {
  sponsor = @promises[promise].sponsor
  is_shared = @promises.count(it => plainly(it.sponsor) == plainly(sponsor)) > 1
  if is_shared { "{sponsor} (no. {promise + 1})" } else { sponsor }
}

// Whether every promise but the changed one that's safe here is safe in `later` too.
fn Model.others_stay_safe(self, later: Model, changed: Int) -> Bool {
  for i in 0..@promises.size {
    if i != changed and @standing(i) == "Safe" and later.standing(i) != "Safe" { return false }
  }

  true
}

// Returns false, and changes nothing, if these can't be the results.
fn Model.set_winners(edit self, winners: List<Side>) -> Bool {
  for played in 0..winners.size {
    if has_ended(winners[..played]) { return false }
  }

  if @log.any(it => it.counts and not has_reached(winners, it.game)) { return false }
  @winners = winners
  true
}

// ## Steps

// A pick is taken modulo the number of promises, or of rows in the log.
type Pick = Int where 0 <= it <= 5

type Tight = Int where 1 <= it <= 3

type Step =
  | sell(extra: Pick)
  | sell_limited(extra: Pick, most: Tight)
  | cut(promise: Pick, total: Pick)
  | reword(promise: Pick, sponsor: Pick)
  | set_limit(promise: Pick, most: Tight?)
  | air_tonight(promise: Pick)
  | air_in(promise: Pick, game: GameNumber)
  | air_the_rest
  | reuse_ticket(row: Pick)
  | take_back(row: Pick)
  | undo(latest_rows: Pick)
  | set_slots(game: GameNumber, slots: Pick)
  | set_game_limit(game: GameNumber, most: Tight?)
  | win(side: Side)
  | reopen
  | swap(game: GameNumber)
  | restart

type Steps = List<Step> where it.size <= 24

const sponsors: List<Text> = ["Al's", "Al's", "AL’S", "Zest", "Sponsor 99", "sponsor \u{a0}98"]

// Pat produces, Sam sells and Sue amends.
data Crew { id: Text, pat: TestClient, sam: TestClient, sue: TestClient, ava: TestClient }

fn is_accepted(call: fn() fails calls.CallError) -> Bool {
  call() catch e {
    expect e.kind is :invalid
    return false
  }

  true
}

fn take_step(edit model: Model, crew: Crew, step: Step) {
  Crew { id, pat, sue, .. } = crew
  (score, played) = (Seen.of(score_of(pat, id)), model.winners.size)
  match step {
    :sell(extra) => make_promise(edit model, crew, 2 * extra + 1, none)
    :sell_limited(extra, most) => make_promise(edit model, crew, 2 * extra + 1, most)
    :cut(pick, total) => {
      i = pick % model.promises.size
      (entry, was) = (book_of(sue, id).entries[i], model.promises[i].promised)
      is_fair = model.aired(i) <= total < was and not has_ended(model.winners)
      cutting = Server.amendments.cut(id, entry.id, Seen.of(entry.balance()), total)
      expect is_accepted(() => sue.send(cutting)) == is_fair
      if is_fair {
        model.promises[i].promised = total
        model.promises[i].history.push("sue: {was} to {total}")
      }
    }
    :reword(pick, sponsor) =>
      reword(edit model, crew, pick % model.promises.size, sponsors[sponsor])
    :set_limit(pick, most) => set_limit(edit model, crew, pick % model.promises.size, most)
    :air_tonight(pick) => air(edit model, crew, pick % model.promises.size, min(played + 1, 7))
    :air_in(pick, game) => air(edit model, crew, pick % model.promises.size, game)
    :air_the_rest => air_the_rest(edit model, crew)
    :reuse_ticket(pick) => if not model.log.is_empty() {
      used = model.log[pick % model.log.size]
      expect not is_accepted(() => pat.send(Server.airings.log(Seen.of(used.ticket), used.game)))
    }
    :take_back(pick) => if not model.log.is_empty() {
      edit row = model.log[pick % model.log.size]
      pat.send(Server.airings.take_back(row.ticket.promise_id, row.ticket.number))
      row.counts = false
    }
    :undo(latest_rows) => {
      first = max(0, model.log.size - latest_rows)
      pat.send(Server.airings.undo(model.log[first..].map(it => it.ticket)))
      for i in first..model.log.size { model.log[i].counts = false }
    }
    :set_slots(game, slots) => {
      is_fair = slots >= model.slots[game - 1] - model.free(game)
      expect is_accepted(() => set_slots(pat, id, game, slots)) == is_fair
      if is_fair { model.slots[game - 1] = slots }
    }
    :set_game_limit(game, most) => {
      set_game_limit(pat, id, game, most.map(it => Limit(it)))
      model.most_per_sponsor[game - 1] = most.map(it => Int(it))
    }
    :win(side) => {
      is_fair = model.set_winners(model.winners + [side])
      expect is_accepted(() => pat.send(Server.results.log(score, side))) == is_fair
    }
    :reopen => {
      is_fair = played > 0 and model.set_winners(model.winners[..played - 1])
      expect is_accepted(() => pat.send(Server.results.reopen(score))) == is_fair
    }
    :swap(game) => {
      var winners = copy model.winners
      if game <= played {
        winners[game - 1] = if winners[game - 1] is :first { :second } else { :first }
      }

      is_fair = game <= played and model.set_winners(winners)
      expect is_accepted(() => pat.send(Server.results.swap_winner(score, game))) == is_fair
    }
    :restart => {
      kill()
      start([])
    }
  }
}

fn make_promise(edit model: Model, crew: Crew, promised: Int, most: Tight?) {
  sponsor = "Sponsor {99 - model.promises.size}"  // so that they don't sort by age
  is_fair = not has_ended(model.winners)
  limit = most.map(it => Limit(it))
  expect is_accepted(() => { _ = sell(crew.sam, crew.id, sponsor, promised, limit) }) == is_fair
  if is_fair {
    model.promises.push(ModelPromise {
      sponsor,
      promised,
      first_terms: (sponsor, promised),
      most_per_game: most.map(it => Int(it)),
    })
  }
}

fn reword(edit model: Model, crew: Crew, promise: Int, sponsor: Str) {
  (entry, was) = (book_of(crew.sue, crew.id).entries[promise], copy model.promises[promise].sponsor)
  change = Edit.of(
    Wording { sponsor: entry.sponsor, script: entry.script },
    Wording { sponsor, script: "{entry.script}!" },
  )
  var later = copy model
  later.promises[promise].sponsor = sponsor
  is_fixed = has_ended(model.winners) or model.log.any(it => it.promise == promise)
  is_fair = sponsor == was or (not is_fixed and model.others_stay_safe(later, promise))
  rewording = Server.amendments.reword(crew.id, entry.id, change)
  expect is_accepted(() => { _ = crew.sue.send(rewording) }) == is_fair
  if is_fair and sponsor != was {
    model.promises[promise].sponsor = sponsor
    model.promises[promise].history.push("sue: {was} to {sponsor}")
  }
}

fn set_limit(edit model: Model, crew: Crew, promise: Int, most: Tight?) {
  (entry, was) =
    (book_of(crew.sue, crew.id).entries[promise], model.promises[promise].most_per_game)
  (now, seen) = (most.map(it => Int(it)), Seen.of(entry.shown_limit()))
  var later = copy model
  later.promises[promise].most_per_game = now
  later.promises[promise].history.push("sue: limit {was else 0} to {now else 0}")
  is_fair = not has_ended(model.winners) and model.others_stay_safe(later, promise)
  limiting = Server.amendments.set_limit(crew.id, entry.id, seen, most.map(it => Limit(it)))
  expect is_accepted(() => crew.sue.send(limiting)) == is_fair
  if is_fair and now != was { model = later }
}

fn air(edit model: Model, crew: Crew, promise: Int, game: GameNumber) {
  ticket = book_of(crew.pat, crew.id).entries[promise].ticket
  is_fair = model.owed(promise) > 0 and has_reached(model.winners, game) and model.free(game) > 0
  expect is_accepted(() => crew.pat.send(Server.airings.log(Seen.of(ticket), game))) == is_fair
  if is_fair { model.log.push(ModelAiring { promise, game, ticket }) }
}

// The model ticks each mention by hand, and plans afresh after each.
fn air_the_rest(edit model: Model, crew: Crew) {
  (game, tickets) = (model.winners.size + 1, book_of(crew.pat, crew.id).tickets_to_go())
  marking = Server.airings.log_rest(crew.id, Seen.of(tickets))
  expect is_accepted(() => crew.pat.send(marking)) == not has_ended(model.winners)
  for ticket in tickets {
    next = model.plan().first_where(it => it.game == game) else panic("too many were logged")
    model.log.push(ModelAiring { promise: next.promise, game, ticket })
  }

  expect not model.plan().any(it => it.game == game)
}

// ## What the screens are sent

fn in_words(amendment: Amendment) -> Text {
  match amendment.terms {
    :cut(from, to) => "{amendment.by}: {from} to {to}"
    :sponsor(from, to) => "{amendment.by}: {from} to {to}"
    :limit(from, to) => "{amendment.by}: limit {from else 0} to {to else 0}"
  }
}

fn compare(model: Model, crew: Crew) {
  book = book_of(crew.sam, crew.id)
  expect book.winners == model.winners and book.entries.size == model.promises.size
  for game in 1..=7 { expect book.free[game - 1] == model.free(game) }

  var open = 0
  for game in model.winners.size + 1..=fewest_games(model.winners) {
    open += model.free(game) - model.plan().count(it => it.game == game)
  }

  expect book.open_certain_slots() == open

  var reads = List<Text>()
  for i, entry in book.entries {
    (promise, games) = (model.promises[i], model.games_of(i))
    expect entry.sponsor == promise.sponsor
      and entry.name == model.name(i)
      and entry.seller == "sam"
    expect entry.promised == promise.promised and entry.owed == model.owed(i)
    expect (entry.first_sponsor, Int(entry.first_promised)) == promise.first_terms
    expect entry.amendments.map(in_words) == promise.history
    expect entry.most_per_game.map(it => Int(it)) == promise.most_per_game
    expect entry.status() == model.standing(i)
    expect entry.placement.is_held_back == model.is_held_back(i)
    expect (entry.placement.standing is :settled) == (model.owed(i) == 0)
    for game in 1..=7 {
      expect entry.planned_in(game) == games.count(it => it == game)
      expect entry.aired_in(game)
        == model.log.count(it => it.counts and it.promise == i and it.game == game)
    }

    tonight = games.count(it => it == model.winners.size + 1)
    if tonight > 0 { reads.push("{promise.sponsor} x{tonight}") }
  }

  expect crew.ava.send(Server.booth.reads(crew.id)).map(it => "{it.sponsor} x{it.times}") == reads
  logged = crew.sam.send(Server.airings.all(crew.id)).reversed()
  expect logged.map(it => "{it.place} {it.sponsor} {it.name} {it.game} {it.taken_back_by is none}")
    == model.log.map(it => {
      sponsor = model.promises[it.promise].sponsor
      "{it.promise + 1} {sponsor} {model.name(it.promise)} {it.game} {it.counts}"
    })

  expect logged.map(it => it.number) == model.log.map(it => it.ticket.number)
}

fn run_steps(steps: [Step]) {
  play(() => {
    (pat, sam) = (producer(), staff("sam", :sales))
    _ = sell(sam, new_series(pat, slots: 3), "Elsewhere", 9)
    crew = Crew {
      id: new_series(pat, slots: 3),
      pat,
      sam,
      sue: staff("sue", :sales),
      ava: staff("ava", :announcer),
    }

    var model = Model {}
    for step in [Step.sell(0), :sell(5), :sell(2)] + steps {
      before = copy model
      take_step(edit model, crew, step)
      compare(model, crew)
      if step is :cut(pick, _) {
        expect before.others_stay_safe(model, pick % model.promises.size)
      }
    }
  })
}

type Opening = List<Side> where it.size <= 6

// Few runs would get far into a series without the opening results.
test "the server agrees with a plain model" (opening: Opening, steps: Steps) with scenarios {
  set_time_limit(5m)
  run_steps(opening.map(side => Step.win(side)) + steps)
}

test "it agrees through a sweep that's corrected, and then goes to seven games" with scenarios {
  set_time_limit(2m)
  run_steps([
    :air_tonight(0), :air_tonight(0), :air_tonight(2), :air_tonight(1), :air_tonight(1),
    :set_slots(1, 2), :win(:first), :restart, :sell(4), :take_back(0), :reuse_ticket(0),
    :win(:first), :win(:first), :air_tonight(1), :win(:first), :win(:first), :air_tonight(1),
    :air_in(0, 1), :cut(1, 2), :cut(1, 5), :reopen, :reopen, :swap(2), :win(:first),
    :air_tonight(3), :swap(2), :win(:second), :swap(2), :win(:second), :set_slots(7, 5),
    :air_tonight(1), :win(:second), :take_back(1), :take_back(1),
  ])
}

test "it agrees through cuts and changes of sponsor" with scenarios {
  set_time_limit(2m)
  run_steps([
    :cut(1, 5), :reword(1, 0), :reword(1, 1), :reword(1, 3), :cut(1, 4), :cut(1, 2), :reword(1, 2),
    :restart, :reword(0, 0), :air_tonight(1), :take_back(0), :reword(1, 3), :reword(1, 2),
    :air_tonight(1), :air_tonight(1), :air_tonight(0), :reword(2, 0), :cut(2, 0),
    :sell(1), :win(:first), :win(:first), :win(:first), :win(:first), :cut(3, 1), :reword(3, 3),
    :reword(0, 0), :swap(4), :cut(3, 1), :reword(3, 3),
  ])
}

test "it agrees through games' limits that a sponsor's promises share" with scenarios {
  set_time_limit(2m)
  run_steps([
    :reword(0, 0), :reword(2, 2), :set_game_limit(1, 2), :set_game_limit(2, 1),
    :set_game_limit(5, 1), :air_tonight(2), :air_tonight(2), :air_tonight(0), :take_back(1),
    :set_game_limit(1, 1), :restart, :win(:first), :air_tonight(2), :reopen, :take_back(3), :reopen,
    :set_game_limit(1, none), :cut(1, 3), :sell_limited(2, 1), :air_tonight(3),
  ])
}

test "it agrees through changes of limit among cuts and changes of sponsor" with scenarios {
  set_time_limit(2m)
  run_steps([
    :set_limit(1, 2), :cut(1, 5), :set_limit(1, 1), :reword(1, 0), :set_limit(1, 1),
    :set_limit(2, 2), :cut(1, 4), :reword(1, 3), :sell_limited(1, 1), :set_limit(1, none),
    :set_limit(1, 2), :restart, :set_limit(2, 1), :set_limit(0, 1), :set_game_limit(1, 1),
    :reword(0, 3), :air_tonight(1), :win(:first), :win(:first), :win(:first), :win(:first),
    :set_limit(1, 3), :reopen, :set_limit(1, 3),
  ])
}

test "it agrees through marking the rest aired, among ticks, limits and corrections"
    with scenarios {
  set_time_limit(2m)
  run_steps([
    :reword(0, 0), :reword(2, 2), :set_slots(1, 5), :set_game_limit(1, 2), :set_limit(1, 2),
    :air_tonight(2), :air_the_rest, :air_the_rest, :reuse_ticket(2), :take_back(0), :take_back(2),
    :restart, :air_the_rest, :take_back(4), :undo(2), :win(:first), :air_tonight(2), :air_the_rest,
    :win(:first), :undo(2), :reopen, :air_the_rest, :win(:first), :win(:first), :win(:first),
    :air_the_rest, :undo(5),
  ])
}
