// What the announcers have left to read.
import server/backend { User }
import ./access { Read }
import ./state { State }

export query reads(_user: User, db: State, id: Text) -> List<Read> { access.tonights_reads(db, id) }
