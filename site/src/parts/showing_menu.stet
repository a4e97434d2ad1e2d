import widgets/menus { MenuItem }
import ../changes
import ../desk
import ../forms/booking_form { BookingEntry, change_booking }
import ../rules/calendar { Day, Period, earliest_day }
import ../rules/register { Booking }
import ./row_menu { RowMenu }

pub view ShowingMenu(booking: Booking, subject: Str) {
  fn release(done: Str, from: Day) { changes.propose(done, it => it.release(booking, from)) }

  <RowMenu subject={subject}>
    <MenuItem on.click={change_booking(booking)}>"Change"</MenuItem>
    if remainder(booking) is some(rest) {
      <MenuItem on.click={changes.open(:booking(BookingEntry.of(rest), none))}>
        "Fill the rest of the run"
      </MenuItem>
    }
    // Objects are taken down after closing, so today's light stays on the record.
    if booking.showing.period.first <= desk.today < booking.showing.period.last {
      <MenuItem on.click={release("Today is its last day on show.", desk.today + 1)}>
        "Take off show"
      </MenuItem>
    }
    <MenuItem on.click={release("The showing is removed.", earliest_day)}>
      if booking.showing.period.first < desk.today {
        "Remove from the record"
      } else {
        "Cancel the booking"
      }
    </MenuItem>
  </RowMenu>
}

// The days still to come in its exhibition after a showing has ended.
fn remainder(booking: Booking) -> Booking? {
  run = (try desk.register.exhibition(booking.showing.exhibition)).period
  days = try Period.between(max(booking.showing.period.last + 1, desk.today), run.last)
  Booking { ..booking, showing: booking.showing.during(days) }
}
