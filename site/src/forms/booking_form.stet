// Books a showing or changes one, and shows what it would do as the fields are filled in.
import ../changes
import ../desk
import ../rules/calendar { Period, date_of, earliest_day }
import ../rules/forecast { Forecast }
import ../rules/item { ExhibitionId, ItemId, OpeningId, Showing }
import ../rules/lighting { CaseId }
import ../rules/register { Booking, Refusal, Register }
import ./booking_fields { CaseField, ExhibitionField, ItemField, OpeningField, is_listed }
import ./editor { FormDialog }
import ./entries { PeriodEntry, PeriodFields, chosen }
import ./forecast_panel { ForecastPanel }

pub data BookingEntry {
  item: ItemId? = none,
  opening: OpeningId? = none,
  exhibition: ExhibitionId? = none,
  case: CaseId? = none,
  days: PeriodEntry = PeriodEntry { first: none, last: none },
}

type Outlook = incomplete(reason: Text) | known(Forecast)

pub fn BookingEntry.of(booking: Booking) -> BookingEntry {
  Showing { exhibition, case, period, opening } = booking.showing
  BookingEntry { item: booking.item, opening, exhibition, case, days: PeriodEntry.of(period) }
}

// A book starts at its first opening, so that no page goes uncounted by an oversight.
pub fn BookingEntry.with_item(self, id: ItemId?) -> BookingEntry {
  opening = desk.register.items.first_where(it => it.id == id)?.openings.first()?.id
  BookingEntry { ..self, item: id, opening }
}

// An object joins an exhibition that's already open from today.
pub fn BookingEntry.with_exhibition(self, id: ExhibitionId?) -> BookingEntry {
  run = desk.register.exhibitions.first_where(it => it.id == id)?.period
    else return BookingEntry { ..self, exhibition: none }
  days = if run.has(desk.today) { Period { ..run, first: desk.today } } else { run }
  BookingEntry { ..self, exhibition: id, days: PeriodEntry.of(days) }
}

fn BookingEntry.entered(self) -> Booking {
  if @case is some(id) and not is_listed(id, @days) {
    fail Refusal {
      reason: "Choose another case, since {desk.register.case_name(id)} isn't in use on those days.",
    }
  }

  Booking {
    item: chosen(@item, "an object"),
    showing: Showing {
      exhibition: chosen(@exhibition, "an exhibition"),
      case: chosen(@case, "a case"),
      period: @days.entered(),
      opening: @opening,
    },
  }
}

// For a showing that's under way, the form has just the days that are left. So moving it to a
// dimmer case, or turning a page, doesn't rewrite the light that it has had.
pub fn change_booking(booking: Booking) {
  rest = booking.showing.since(desk.today) else booking.showing
  changes.open(:booking(BookingEntry.of(Booking { ..booking, showing: rest }), booking))
}

pub view BookingForm(start: BookingEntry, replaced: Booking?) {
  var entry = start
  var corrects_past = replaced is some(it) and it.showing.period.last < desk.today

  live outlook = look_ahead()

  fn clear_the_way(edit draft: Register) {
    if replaced is some(booking) {
      draft.release(booking, if @corrects_past { earliest_day } else { desk.today })
    }
  }

  fn look_ahead() -> Outlook {
    {
      var cleared = copy desk.register
      clear_the_way(edit cleared)
      Outlook.known(Forecast(desk.register, cleared, @entry.entered(), desk.today))
    } catch refused {
      Outlook.incomplete(refused.reason)
    }
  }

  fn book(edit draft: Register) {
    clear_the_way(edit draft)
    draft.book(@entry.entered())
  }

  // A change to the past may upset later bookings, so it gets a review.
  fn save() {
    :known(found) = @outlook else return
    if @corrects_past or found.showing.period.first < desk.today {
      changes.propose("The showing is recorded.", it => book(edit it))
    } else {
      changes.make("The showing is booked.", it => book(edit it))
    }
  }

  <FormDialog
    title={if replaced is none { "Book a showing" } else { "Change a showing" }}
    submit={if replaced is none { "Book it" } else { "Save" }}
    can_save={@outlook is :known(found) and found.can_save}
    is_wide={true}
    on.save={save()}
  >
    <div class="booking">
      <div class="stack">
        <ItemField chosen={@entry.item} on.choose={@entry = @entry.with_item(value)}/>
        <OpeningField item={@entry.item} chosen={edit @entry.opening}/>
        <ExhibitionField
          chosen={@entry.exhibition}
          on.choose={@entry = @entry.with_exhibition(value)}
        />
        <CaseField days={@entry.days} chosen={edit @entry.case}/>
        <PeriodFields entry={edit @entry.days}/>
        if replaced is some(it) and it.showing.is_under_way(desk.today) {
          <label>
            <input
              type="checkbox"
              checked={edit @corrects_past}
              on.change={
                @entry.days.first =
                  date_of(if checked { it.showing.period.first } else { desk.today })
              }
            />
            "Also correct the days that have passed"
          </label>
        }
      </div>
      match @outlook {
        :incomplete(reason) => <p class="empty" role="status">{reason}</p>
        :known(found) => <ForecastPanel
          forecast={found}
          on.choose={@entry = BookingEntry.of(value)}
        />
      }
    </div>
  </FormDialog>
}
