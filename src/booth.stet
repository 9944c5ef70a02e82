// What the announcers have left to read.
import server/backend { User }
import ../share/best_of_seven
import ../share/book { Book }
import ./access
import ./state { State }

pub data Read { sponsor: Text, script: Text, times: Int }

export query reads(_user: User, db: State, id: Text) -> List<Read> { access.tonights_reads(db, id) }

// Announcers can't open the book, so `access.tonights_reads` does, and gives out just this.
pub fn reads_in(book: Book) -> List<Read> {
  claim is_tonights_list(result, book)

  tonight = best_of_seven.tonight(book.winners) else return []
  lines = book.entries.map(it => Read {
    sponsor: it.sponsor,
    script: it.script,
    times: it.planned_in(tonight),
  })

  prove lines == in_next_game(book)
  lines.filter(line => line.times > 0)
}

pub spec fn is_tonights_list(reads: [Read], book: Book) -> Bool {
  if best_of_seven.is_over(book.winners) { return reads.is_empty() }
  reads == in_next_game(book).filter(line => line.times > 0)
}

spec fn in_next_game(book: Book) -> [Read] {
  book.entries.map(it => Read {
    sponsor: it.sponsor,
    script: it.script,
    times: it.placement.by_game.get(book.winners.size) else 0,
  })
}
