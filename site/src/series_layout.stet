// What goes around the screens about one series.
import icons { Icon }
import router
import ../../src/account
import ../../src/series
import ./layout { Frame, Layout, NavLink }
import ./scoreboard { ScoreBanner }

pub view SeriesLayout(id: Text, children: view()) at "/series/{id}" in Layout {
  live me = await Server.account.me()
  live board = await Server.series.one(id)
  live section = router.segments().get(2) else ""

  <title>{@board.matchup.title}</title>
  <Frame me={@me}>
    view links() {
      if @me.may.has(:see_promises) {
        <NavLink href="/series/{id}" is_current={@section == ""}>
          <Icon name={icons.list_checks}/>"Tonight"
        </NavLink>
        <NavLink href="/series/{id}/plan" is_current={@section == "plan"}>
          <Icon name={icons.columns_3}/>"Plan"
        </NavLink>
        <NavLink href="/series/{id}/promises" is_current={@section == "promises"}>
          <Icon name={icons.handshake}/>"Promises"
        </NavLink>
        <NavLink href="/series/{id}/log" is_current={@section == "log"}>
          <Icon name={icons.scroll_text}/>"Log"
        </NavLink>
      }
      <NavLink href="/series/{id}/booth" is_current={@section == "booth"}>
        <Icon name={icons.mic}/>"Booth"
      </NavLink>
      if @me.may.has(:produce) {
        <NavLink href="/series/{id}/setup" is_current={@section == "setup"}>
          <Icon name={icons.settings_2}/>"Setup"
        </NavLink>
      }
    }
    <ScoreBanner board={@board}/>
    children()
  </Frame>
}
