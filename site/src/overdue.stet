// The warning that a game's date has passed with no result.
import locale
import ../../share/book { Book }
import ./wall_calendar { wall_calendar }

pub view OverdueWarning(book: Book) {
  live calendar = wall_calendar()

  today = @calendar.today else return

  if book.overdue_game(today) is some(game) and game.date is some(day) {
    <div class="alert warning overdue" role="status">
      "Game {game.number} was set for {locale.date(day)} and has no result yet, so its slots may already be gone."
    </div>
  }
}
