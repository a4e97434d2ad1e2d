// How having room relates to the ledgers, and to the check on every booking.
part of room

proof fn the_accounts_tell(room: Room, lamp: Ledger, period: Period) {
  claim has_room(room.lighting, room.item, room.opening, period, day => lamp.entry(day))
    == ((every it in room.item.showings { not it.period.overlaps(period) })
      and every it in room.accounts { it.has_room(lamp, period) })

  prove every it in room.accounts {
    it.has_room(lamp, period)
      == bears(room.lighting, room.item.showings, it.surface, period, day => lamp.entry(day))
  } by {
    an_account_tells(it, room.lighting, room.item.showings, lamp, period)
  }

  prove every surface in room.item.surfaces() {
    if surface.is_lit_at(room.opening) {
      any it in room.accounts { it.surface == surface }
    }
  }
}

proof fn an_account_tells(
  account: Account,
  lighting: Lighting,
  showings: [Showing],
  lamp: Ledger,
  period: Period,
) {
  require account.records(lighting, showings)
  claim account.has_room(lamp, period)
    == bears(lighting, showings, account.surface, period, day => lamp.entry(day))

  span = account.surface.allowance.span_days()
  prove every last in period.first..period.last + span {
    account.booked.total(last - span + 1, last)
      == light_between(lighting, showings, account.surface, last - span + 1, last)
  }
}

pub proof fn only_its_own_days_count(
  lighting: Lighting,
  item: Item,
  opening: OpeningId?,
  period: Period,
  one: fn(Int) -> Int,
  other: fn(Int) -> Int,
) {
  require every day in period.first..=period.last { one(day) == other(day) }
  claim has_room(lighting, item, opening, period, one)
    == has_room(lighting, item, opening, period, other)

  prove every surface in item.surfaces() {
    bears(lighting, item.showings, surface, period, one)
      == bears(lighting, item.showings, surface, period, other)
  }
}

proof fn bearing_is_sparing(
  lighting: Lighting,
  others: [Showing],
  showing: Showing,
  surface: Surface,
  today: Day,
) {
  require showing.period.first >= today
  claim spares(lighting, others, others + [showing], surface, today)
    == (not showing.lights(surface)
      or bears(lighting, others, surface, showing.period, day => dose_of(lighting, showing, day)))

  (period, span, all) = (showing.period, surface.allowance.span_days(), others + [showing])
  prove every day: Int {
    light_on(lighting, all, surface, day)
      == light_on(lighting, others, surface, day)
        + if showing.lights(surface) { dose_of(lighting, showing, day) } else { 0 }
  }

  if showing.lights(surface) {
    prove every last in period.first..period.last + span {
      first = last - span + 1
      added = range_list(max(first, period.first), min(last, period.last) + 1)
        .sum(day => dose_of(lighting, showing, day))
      light_between(lighting, all, surface, first, last)
          == light_between(lighting, others, surface, first, last) + added
        and (added != 0) == any day in first..=last { dose_of(lighting, showing, day) > 0 }
    } by {
      a_showing_adds_its_days(lighting, others, showing, surface, last - span + 1, last)
    }
  }
}

proof fn a_showing_adds_its_days(
  lighting: Lighting,
  others: [Showing],
  showing: Showing,
  surface: Surface,
  first: Int,
  last: Int,
) {
  require showing.lights(surface)
  decreases last + 1 - first

  spec added = range_list(max(first, showing.period.first), min(last, showing.period.last) + 1)
    .sum(day => dose_of(lighting, showing, day))
  claim light_between(lighting, others + [showing], surface, first, last)
    == light_between(lighting, others, surface, first, last) + added
  claim added >= 0
    and (added != 0) == any day in first..=last { dose_of(lighting, showing, day) > 0 }

  if first <= last {
    a_showing_adds_its_days(lighting, others, showing, surface, first, last - 1)
  }
}
