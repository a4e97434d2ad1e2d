// Why a span's light at one brightness is that lux times its hours.
part of agreement

proof fn hours_add_up(
  hours: OpeningHours,
  lit: Ledger,
  period: Period,
  first: Int,
  last: Int,
  lux: Int,
) {
  require every day in period.first..=period.last { lit.entry(day) == lit_for(hours, day) }
  require period.first <= first and last <= period.last
  decreases last + 1 - first
  claim range_list(first, last + 1).sum(day => lux * lit_for(hours, day))
    == lux * lit.total(first, last)
  claim lit.total(first, last) >= 0
  claim (lit.total(first, last) == 0) == every day in first..=last { lit_for(hours, day) == 0 }

  if first <= last { hours_add_up(hours, lit, period, first, last - 1, lux) }
}

proof fn the_ledgers_tell(
  lighting: Lighting,
  others: [Showing],
  surface: Surface,
  period: Period,
  hours: OpeningHours,
  lit: Ledger,
  booked: Ledger,
  lux: Int,
) {
  require lux >= 1
  require every day in period.first..=period.last { lit.entry(day) == lit_for(hours, day) }
  require every day: Int {
    booked.entry(day) == exposure.light_on(lighting, others, surface, day)
  }

  spec span = surface.allowance.span_days()
  claim bears(lighting, others, surface, period, day => lux * lit_for(hours, day))
    == every last in period.first..period.last + span {
      has_room_at(booked, surface, period, lit, last, lux)
    }

  prove every last in period.first..period.last + span {
    booked.total(last - span + 1, last)
      == light_between(lighting, others, surface, last - span + 1, last)
  }

  prove every last in period.first..period.last + span {
    (from, to) = (max(last - span + 1, period.first), min(last, period.last))
    range_list(from, to + 1).sum(day => lux * lit_for(hours, day)) == lux * lit.total(from, to)
      and lit.total(from, to) >= 0
  } by {
    hours_add_up(
      hours,
      lit,
      period,
      max(last - span + 1, period.first),
      min(last, period.last),
      lux,
    )
  }
}
