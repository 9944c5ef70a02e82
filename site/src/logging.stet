// Logging what aired, and the notice that offers to undo it. Only the latest press has a notice, so
// a hurried Undo can't take back an earlier one's mention.
import calls { Seen }
import widgets/toasts
import ../../share/best_of_seven { GameNumber }
import ../../share/book { Ticket }
import ../../src/airings
import ./standing { mentions }

var latest_press = 0

pub fn log_one(name: Text, seen: Seen<Ticket>, game: GameNumber) {
  press = begin_press()
  await Server.airings.log(seen, game)
  finish_press(press, "a mention of {name}", [seen.value])
}

pub fn log_rest(series_id: Text, tickets: List<Ticket>) {
  press = begin_press()

  // allow(unchecked-edit): the list changes all night, and the question has just summed it up.
  await Server.airings.log_rest(series_id, Seen.of(tickets))
  finish_press(press, mentions(tickets.size), tickets)
}

fn begin_press() -> Int {
  offer_undo.stop()
  @latest_press += 1
  @latest_press
}

// On a slow line, a press may be answered after the next has been made.
fn finish_press(press: Int, what: Text, tickets: List<Ticket>) {
  if press == @latest_press { offer_undo(what, tickets) }
}

action offer_undo(what: Text, tickets: List<Ticket>) {
  restart if running

  if await toasts.show_with_button("Logged {what}.", "Undo", kind: :success) {
    await Server.airings.undo(tickets)
  }
}
