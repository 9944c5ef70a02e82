// The rows that State's tables hold.
part of state

// A form shows the message that follows each `where`.
pub type UserName = Text
  where not it.is_blank() and it.char_count() <= 100, "Enter a name of up to 100 characters."

pub type SeriesTitle = Text
  where not it.is_blank() and it.char_count() <= 60, "Enter a name of up to 60 characters."

pub type TeamName = Text
  where not it.is_blank() and it.char_count() <= 30, "Enter a name of up to 30 characters."

pub type SponsorName = Text
  where not it.is_blank() and it.char_count() <= 60, "Enter a name of up to 60 characters."

pub type Script = Text where it.char_count() <= 500, "Keep the script to 500 characters."
pub type Mentions = Int where 1 <= it <= 999, "Enter a number from 1 to 999."
pub type Slots = Int where 0 <= it <= 60, "Enter a number from 0 to 60."

pub data Series {
  title: SeriesTitle,
  first_team: TeamName,
  second_team: TeamName,
  winners: Winners = [],
  revision: Int = 0,  // This goes up whenever `winners` or a team's name changes.
}

// `slots` is how many mentions fit.
pub data Game {
  slots: Slots,
  date: time.Date? = none,
  aired: Size = 0,
  most_per_sponsor: Limit? = none,  // This only binds the plan, so more may have aired.
} where aired <= slots

// Who did something, and when.
pub data Stamp { by: Text, at: Moment }

pub fn Stamp.new(tx: saved_state.Tx) -> Stamp {
  claim result.by == tx.user_id and result.at == tx.now

  Stamp { by: tx.user_id, at: tx.now }
}

pub data Cut { made: Stamp, from: Size, to: Size }

// `cuts_before` puts it in order with the promise's cuts. Their times can't, as a clock can go
// back.
pub data SponsorChange { made: Stamp, from: SponsorName, to: SponsorName, cuts_before: Size }

// `others_before` counts the promise's earlier cuts and changes of sponsor, for the same reason.
pub data LimitChange { made: Stamp, from: Limit?, to: Limit?, others_before: Size }

pub data Promise {
  sponsor: SponsorName,
  script: Script,
  made: Stamp,
  promised: Size,
  aired: Size = 0,
  cuts: List<Cut> = [],
  sponsor_changes: List<SponsorChange> = [],
  most_per_game: Limit? = none,
  limit_changes: List<LimitChange> = [],
} where aired <= promised

pub fn Promise.first_sponsor(self) -> SponsorName { @sponsor_changes.first()?.from else @sponsor }
pub fn Promise.first_promised(self) -> Size { @cuts.first()?.from else @promised }

pub fn Promise.owed(self) -> Size {
  claim @promised == @aired + result

  @promised - @aired
}

pub data Airing {
  series_id: Text,
  promise_id: Text,
  game: GameNumber,
  logged: Stamp,
  taken_back: Stamp? = none,
}

// How many mentions this pays off.
pub fn Airing.mentions(self) -> Int {
  if @taken_back is none { 1 } else { 0 }
}
