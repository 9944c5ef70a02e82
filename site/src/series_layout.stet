// What goes around the screens about one series.
import icons { Icon }
import router
import ../../src/account
import ../../src/series
import ./layout { Frame, Layout }
import ./scoreboard { ScoreBanner }

pub view SeriesLayout(id: Text, children: view()) at "/series/{id}" in Layout {
  live me = await Server.account.me()
  live board = await Server.series.one(id)
  live section = router.segments().get(2) else ""

  <title>{@board.matchup.title}</title>
  <Frame me={@me}>
    view links() {
      if @me.may.has(:see_promises) {
        <a href="/series/{id}" aria-current={if @section == "" { "page" }}>
          <Icon name={icons.list_checks}/>
          "Tonight"
        </a>
      }
      if @me.may.has(:produce) {
        <a href="/series/{id}/setup" aria-current={if @section == "setup" { "page" }}>
          <Icon name={icons.settings_2}/>
          "Setup"
        </a>
      }
    }
    <ScoreBanner board={@board}/>
    children()
  </Frame>
}
