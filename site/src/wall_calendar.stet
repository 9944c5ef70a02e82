// Today's date, where the viewer is.
import locale

// Keeps up with the viewer's date, since a screen may be left open overnight.
pub helper wall_calendar() {
  var now = Clock.now()
  pub live today = locale.local_date(@now)

  task keep_time {
    loop {
      await sleep(1m)
      @now = Clock.now()
    }
  }
}
