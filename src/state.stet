// What the server saves, and the rules that it follows. Rows are held in memory, and each change is
// synced to a log on disk before the reply is sent.
import time
import server/members
import server/private_rows { Private }
import server/saved_state
import server/store
import ../share/best_of_seven { Winners }
import ./roles { Role }

// A form shows the message that follows each `where`.
pub type UserName = Text
  where not it.is_blank() and it.char_count() <= 100, "Enter a name of up to 100 characters."

pub type SeriesTitle = Text
  where not it.is_blank() and it.char_count() <= 60, "Enter a name of up to 60 characters."

pub type TeamName = Text
  where not it.is_blank() and it.char_count() <= 30, "Enter a name of up to 30 characters."

pub type SponsorName = Text
  where not it.is_blank() and it.char_count() <= 60, "Enter a name of up to 60 characters."

pub type Script = Text where it.char_count() <= 500, "Keep the script to 500 characters."
pub type Mentions = Int where 1 <= it <= 999, "Enter a number from 1 to 999."
pub type Slots = Int where 0 <= it <= 60, "Enter a number from 0 to 60."

pub data Series {
  title: SeriesTitle,
  first_team: TeamName,
  second_team: TeamName,
  winners: Winners = [],
  revision: Int = 0,  // This goes up whenever `winners` changes.
}

// `slots` is how many mentions fit.
pub data Game { slots: Slots, date: time.Date? = none }

// Who did something, and when.
pub data Stamp { by: Text, at: Moment }

pub fn Stamp.new(tx: saved_state.Tx) -> Stamp { Stamp { by: tx.user_id, at: tx.now } }

pub data Promise {
  sponsor: SponsorName,
  script: Script,
  made: Stamp,
  promised: Size,
  aired: Size = 0,
} where aired <= promised

pub fn Promise.owed(self) -> Size {
  claim @promised == @aired + result

  @promised - @aired
}

// Promises are private to the producers and the sales staff together, who go by this name.
pub const insiders = "insiders"

pub type State {
  // By user id. Show these to others, and not email addresses.
  pub names: store.Table<Text, UserName> = store.Table(),
  pub series: store.Table<Text, Series> = store.Table(),      // by id
  pub games: store.Table<(Text, Int), Game> = store.Table(),  // by series and number

  // By series and id. An id sorts after earlier ones, so a series' oldest promise comes first.
  pub promises: store.Table<(Text, Text), Private<Promise>> = store.Table(),
}

pub State is store.Tables

pub fn State.put_promise(edit self, series_id: Str, id: Str, take promise: Promise) {
  @promises.put((series_id, id), Private(insiders, promise))
}

pub const database = saved_state.Database<State>.new()

// Users sign in with an email address that they've shown is theirs. Their session is in a cookie.
pub const store_options: saved_state.Options = saved_state.Options {
  members: members.Options {
    token_transport: :cookie,
    names: :confirmed_emails,
    top_role: Role.producer.rank,  // So that a producer who leaves can be disabled by another.
  },
}

pub State is saved_state.Stored {
  keeps_members = true
  keeps_jobs = true
  staff_role = Role.producer.rank  // The lowest rank for an export that takes `Staff`.

  // This runs after every change, whichever mutation made it. If a rule is broken, nothing is
  // saved.
  fn rules(before: State, after: State, edit tx: saved_state.Tx) {
    State { names, series, games, promises } = after
    is_producer = tx.role == Role.producer.rank

    only_own_name = names.all_changes(before.names, (member_id, _, _) => member_id == tx.user_id)
    tx.guard_rule("only a producer can set someone else's name", only_own_name or is_producer)

    series_by_producer = series.all_changes(before.series, (_, _, _) => is_producer)
      and games.all_changes(before.games, (_, _, _) => is_producer)
    kept_series = tx.keeps_rule("only a producer changes a series or its games", series_by_producer)
    proved require kept_series

    reader = private_rows.read_as(insiders)
    promises_by_sales = promises.all_changes(before.promises, (_, was, now) => {
      tx.role == Role.sales.rank or has_same_terms(was?.read(reader), now?.read(reader))
    })

    kept_sellers = tx.keeps_rule("only sales staff enter or change a promise", promises_by_sales)
    proved require kept_sellers
  }
}

// Whether a promise is the same, apart from how much of it has aired.
fn has_same_terms(was: Promise?, now: Promise?) -> Bool {
  (some(earlier), some(later)) = (was, now) else return false
  later.sponsor == earlier.sponsor
    and later.script == earlier.script
    and later.made == earlier.made
    and later.promised == earlier.promised
}
