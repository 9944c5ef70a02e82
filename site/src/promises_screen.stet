// Every promise in a series, in the order that they get their slots.
import fields
import extra/data_table { DataTable }
import ../../share/book { Book, Tally }
import ../../src/account
import ../../src/promises
import ./new_promise { NewPromise }
import ./overdue { OverdueWarning }
import ./promise_labels { FirstSponsor, MostPerGame, SponsorLink }
import ./series_layout { SeriesLayout }
import ./standing { Meter, StandingBadge, Totals, outlook_of }
import ./words { mentions }
import ../../share/best_of_seven

data PromiseRow {
  id: Text,
  place: Int,
  sponsor: Text,
  first_sponsor: Text,
  status: Text,
  outlook: Text,
  promised: Int,
  aired: Int,
  owed: Int,
  seller: Text,
}

PromiseRow is fields.Fields

fn rows(book: Book) -> List<PromiseRow> {
  book.entries.map(entry => PromiseRow {
    id: entry.id,
    place: entry.place,
    sponsor: entry.name,
    first_sponsor: entry.first_sponsor,
    status: entry.status(),
    outlook: outlook_of(entry),
    promised: entry.promised,
    aired: entry.aired,
    owed: entry.owed,
    seller: entry.seller,
  })
}

fn room_left(book: Book) -> Text {
  (open, for_one) = (book.open_certain_slots(), book.safe_to_sell())
  if open == 0 {
    return "The certain games are full, so no new promise would be safe."
  }

  room = "The certain games still have room for {mentions(open)}"
  if for_one < open { "{room}, or {for_one} for any one new sponsor." } else { "{room}." }
}

view Promises(id: Text) at "/series/{id}/promises" in SeriesLayout {
  live me = await Server.account.me()
  live book = await Server.promises.all(id)
  live is_over = best_of_seven.is_over(@book.winners)

  <title>"Promises"</title>
  <header>
    <hgroup>
      <h1>"Promises"</h1>
      <p>
        if @is_over {
          "The series is over, so nothing more can be promised."
        } else {
          {room_left(@book)}
        }
      </p>
    </hgroup>
    if @me.may.has(:sell) and not @is_over { <NewPromise id={id} book={@book}/> }
  </header>
  <OverdueWarning book={@book}/>
  <Totals entries={@book.entries} winners={@book.winners}/>
  <PromiseTable book={@book}/>
}

view PromiseTable(book: Book) {
  live columns = [
    data_table.column("sponsor", "Sponsor", cell_class: "wrap", also_shows: ["first_sponsor"]),
    data_table.column("place", "In line", cell_class: "wide-only", searchable: false),
    data_table.column("status", "Status", filter: true, cell_class: "card-top"),
    data_table.column("outlook", "Outlook", sortable: false, cell_class: "wrap"),
    data_table.column("promised", "Promised"),
    data_table.column("aired", "Aired", cell_class: "wide-only"),
    data_table.column("owed", "Owed"),
    data_table.column("seller", "Sold by", filter: true, cell_class: "wide-only"),
  ]
  live table = data_table.table(rows(book), row => row.id, @columns, default_sort: "place")

  <DataTable table={@table} label="Promises" empty="No sponsor has been promised anything yet.">
    view cell(row, field) {
      entry = book.entries.get(row.place - 1) else return
      match field {
        "sponsor" => <div>
          <SponsorLink entry={entry} class="row-link"/>
          <FirstSponsor entry={entry}/>
          <MostPerGame entry={entry}/>
        </div>
        "status" => <StandingBadge entry={entry}/>
        "outlook" => <div class="outlook">
          <small class="muted">{row.outlook}</small>
          <Meter tally={Tally([entry])}/>
        </div>
        else => "{@table.cell_text(row, field)}"
      }
    }
  </DataTable>
}
