// All seven games side by side, with whose mentions fill each one.
import icons { Icon }
import locale
import ../../share/best_of_seven
import ../../share/book { Book, Broadcast, Entry }
import ../../src/promises
import ./overdue { OverdueWarning }
import ./promise_labels { SponsorLink }
import ./risk { Odds }
import ./series_layout { SeriesLayout }

// The promise that the pointer is on, which stands out in every game that it's in.
var pointed_at: Text? = none

view Plan(id: Text) at "/series/{id}/plan" in SeriesLayout {
  live book = await Server.promises.all(id)
  live left_out = @book.entries.filter(entry => entry.placement.unplaced > 0)

  // Following a link takes a block away without the pointer leaving it.
  task forget_pointer { @pointed_at = none }

  <title>"Plan"</title>
  <header>
    <hgroup>
      <h1>"Plan"</h1>
      <p>
        "The oldest promises get the earliest slots that the limits allow. Blue has aired, green is certain, and amber depends on a game that may not happen."
      </p>
    </hgroup>
  </header>
  <OverdueWarning book={@book}/>
  <div class="games">
    for game in @book.games { <GameColumn book={@book} game={game}/> }
  </div>
  if not @left_out.is_empty() {
    <div class="left-out">
      <h2>
        if best_of_seven.is_over(@book.winners) { "Never aired" } else { "No room in any game" }
      </h2>
      <ul>
        for entry in @left_out {
          <Block entry={entry} count={entry.placement.unplaced} kind={:unplaced}/>
        }
      </ul>
    </div>
  }
}

view GameColumn(book: Book, game: Broadcast) {
  live number = game.number
  live status = best_of_seven.status(book.winners, @number)
  live open = book.open_in(@number)

  // The columns share a scale, on which the largest game is 22rem tall.
  live height = 22.0 * F64(game.slots) / F64(max(8, book.games.map(it => it.slots).max() else 0))

  <div class="game game-{@status.name}" id="game-{@number}">
    <div class="heading">
      <h2>"Game {@number}"</h2>
      <b>{@status.label}</b>
      <small>
        {game.slots.with_noun("slot", "slots")}
        if game.date is some(day) { " · {locale.date(day, :month_and_day)}" }
      </small>
      if book.limits[@number - 1] is some(most) {
        <small class="limit">"At most {most} per sponsor"</small>
      }
    </div>
    <ul style.min-height="{@height}rem">
      for entry in book.entries if entry.aired_in(@number) > 0 {
        <Block entry={entry} count={entry.aired_in(@number)} kind={:aired}/>
      }
      for entry in book.entries if entry.planned_in(@number) > 0 {
        <Block
          entry={entry}
          count={entry.planned_in(@number)}
          kind={if @status is :if_necessary { :uncertain } else { :certain }}
        />
      }
      if @open > 0 and @status is not :not_needed {
        <li class="block vacant" style.flex-grow={@open}>
          if @status is :final { "{@open} unused" } else { "{@open} open" }
        </li>
      }
    </ul>
    if @status is :if_necessary {
      <p class="chance"><Odds winners={book.winners} game={@number}/></p>
    }
  </div>
}

type BlockKind = aired | certain | uncertain | unplaced

view Block(entry: Entry, count: Int, kind: BlockKind) {
  <li
    class="block block-{kind.name}"
    class.pointed-at={@pointed_at == entry.id}
    style.flex-grow={count}
    on.pointerenter={@pointed_at = entry.id}
    on.pointerleave={@pointed_at = none}
  >
    <SponsorLink entry={entry}/>
    <b>
      " ×{count}"
      if kind is :aired {
        <Icon name={icons.check}/> <span class="sr-only">" aired"</span>
      }
    </b>
  </li>
}
