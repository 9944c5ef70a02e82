// Logging what aired, and the notice that offers to undo it. Only the latest press has a notice, so
// a hurried Undo can't take back an earlier one's mention.
import calls { Seen }
import widgets/toasts
import ../../share/best_of_seven { GameNumber }
import ../../share/book { Ticket }
import ../../src/airings
import ./words { mentions }

data Logged { what: Text, tickets: List<Ticket> }

var latest_press = 0
var undoable: Logged? = none

pub fn log_one(name: Text, seen: Seen<Ticket>, game: GameNumber) {
  press = begin_press()
  await Server.airings.log(seen, game)
  finish_press(press, "a mention of {name}", [seen.value])
}

pub fn log_rest(series_id: Text, tickets: List<Ticket>) {
  press = begin_press()

  // allow(unchecked-edit): the list changes all night, and the question has just summed it up.
  await Server.airings.log_rest(series_id, Seen.of(tickets))
  finish_press(press, mentions(tickets.size), tickets)
}

fn begin_press() -> Int {
  @undoable = none
  @latest_press += 1
  @latest_press
}

// On a slow line, a press may be answered after the next has been made.
fn finish_press(press: Int, what: Text, tickets: List<Ticket>) {
  if press == @latest_press { @undoable = Logged { what, tickets } }
}

// This is a task, since the page takes an action that's waiting here for a save on its way, and
// would warn of it at a reload.
task offer_undo {
  restart on @undoable

  logged = @undoable else return
  if await toasts.show_with_button("Logged {logged.what}.", "Undo", kind: :success) {
    await Server.airings.undo(logged.tickets)
  }
}
