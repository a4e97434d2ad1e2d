// Today's date on this device. It's checked each minute, since a page may be left open overnight.
import locale
import ./rules/calendar { Day, day_of }

pub helper local_clock(on.new_day) {
  pub var today = current_day()

  pub fn catch_up() {
    day = current_day()
    if day != @today { on.new_day() }
    @today = day
  }

  task follow_the_date {
    loop {
      await sleep(1m)
      catch_up()
    }
  }
}

fn current_day() -> Day {
  date = locale.local_date(Clock.now()) else panic("the device has no date")
  day_of(date) else panic("the device's clock is centuries out")
}
