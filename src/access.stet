// Who may see and do what. Queries get their rows from here, and mutations ask here first.
import calls
import server/backend { User }
import ./roles { Role }
import ./state { Game, Series, State }

pub type Action = produce | sell | see_promises

// The first row that matches wins.
table may(role: Role, action: Action) -> Bool {
  :producer           | :produce      => true
  :sales              | :sell         => true
  :producer or :sales | :see_promises => true
  _                   | _             => false
}

table refusal(action: Action) -> Str {
  :produce      => "Only a producer can do that."
  :sell         => "Only sales staff can enter or change a promise."
  :see_promises => "Only producers and sales staff can see the promises."
}

pub fn allowed(user: User) -> List<Action> {
  Action.all.filter(action => may(roles.with_rank(user.role), action))
}

pub fn permit(rank: Int, action: Action) {
  if not may(roles.with_rank(rank), action) { fail calls.forbidden(refusal(action)) }
}

// Everyone who is signed in may see every series. They come newest first, with their ids.
pub fn all_series(db: State) -> List<(Text, Series)> { db.series.all().reversed().to_list() }

pub fn series(db: State, id: Str) -> Series {
  db.series.get(id) else fail calls.not_found("There's no such series.")
}

pub fn game(db: State, series_id: Str, number: Int) -> Game {
  db.games.get((series_id, number)) else fail calls.not_found("There's no such series.")
}
