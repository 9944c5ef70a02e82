// Every mention that has been logged in a series, which is what a sponsor is shown as proof.
import browser
import csv
import fields
import icons { Icon }
import locale
import extra/data_table { DataTable }
import widgets/dialog
import ../../src/account
import ../../src/airings { LoggedAiring }
import ./series_layout { SeriesLayout }

view AiringLog(id: Text) at "/series/{id}/log" in SeriesLayout {
  live me = await Server.account.me()
  live logged = await Server.airings.all(id)

  <title>"Log"</title>
  <header>
    <hgroup>
      <h1>"Log"</h1>
      <p>
        "What has aired, newest first. A mention that's taken back stays here, but is owed again."
      </p>
    </hgroup>
  </header>
  <LogTable logged={@logged} may_take_back={@me.may.has(:produce)}/>
}

data LogRow { airing: LoggedAiring, game: Text, status: Text }

LogRow is fields.Fields

fn LogRow.new(airing: LoggedAiring) -> LogRow {
  status = if airing.taken_back_by is some(name) { "Taken back by {name}" } else { "Aired" }
  LogRow { airing, game: "Game {airing.game}", status }
}

fn LogRow.id(self) -> Text { "{@airing.promise_id}-{@airing.number}" }

pub view LogTable(logged: List<LoggedAiring>, may_take_back: Bool) {
  live columns = [
    data_table.column(
      "airing.filed_under",
      "Sponsor",
      filter: true,
      cell_class: "wrap",
      also_shows: ["airing.name"],
    ),
    data_table.column("game", "Game", filter: true),
    data_table.column("airing.at", "Logged"),
    data_table.column("airing.by", "By"),
    data_table.column("status", "Status", filter: true),
    data_table.actions_column("Correct", width: 110),
  ]
  live table = data_table.table(logged.map(LogRow.new), row => row.id(), @columns)

  <DataTable table={@table} label="Airings" empty="Nothing has aired yet.">
    view buttons() {
      <button disabled={logged.is_empty()} on.click={download(@table.matching_rows())}>
        <Icon name={icons.download}/>"Download"
      </button>
    }
    view cell(row, field) {
      counts = row.airing.taken_back_by is none
      match field {
        "airing.filed_under" => "{row.airing.name}"
        "airing.at" => <time>{locale.date_time(row.airing.at)}</time>
        "status" => <span class="badge" class.primary={counts}>{row.status}</span>
        "actions" => if may_take_back and counts { <TakeBack airing={row.airing}/> }
        else => "{@table.cell_text(row, field)}"
      }
    }
  </DataTable>
}

view TakeBack(airing: LoggedAiring) {
  <button
    class="ghost small"
    aria-label="Take back airing {airing.number} of {airing.name}"
    on.click={
      detail = "{airing.name} will be owed it again, and its slot in Game {airing.game} is freed."
      if await dialog.confirm("Take back this mention?", detail: detail, accept: "Take it back") {
        await Server.airings.take_back(airing.promise_id, airing.number)
      }
    }
  >
    "Take back"
  </button>
}

fn download(rows: [LogRow]) {
  var sheet = csv.Writer.for_people(',', [:words])
  sheet.write_row(["Sponsor", "Game", "Logged (UTC)", "By", "Status", "In line"])
  for row in rows {
    LoggedAiring { sponsor, at, by, place, .. } = row.airing
    sheet.write_row([sponsor, row.game, "{at}", by, row.status, "{place}"])
  }

  // Excel needs the mark at the start to read the file as UTF-8.
  Files.download(File(["\u{feff}{sheet.take_text()}"], "airings.csv"))
}
