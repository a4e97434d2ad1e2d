// Why the search for the next showing may stop where it does, and why its date suits real hours.
part of rest

// Once things are settled and each day of the week has been tried, no later day will do.
proof fn waiting_cannot_help(
  lighting: Lighting,
  item: Item,
  opening: OpeningId?,
  trial: Trial,
  horizon: Int,
  first: Day,
  today: Day,
) {
  require horizon >= earliest_day and is_settled(lighting, item, opening, horizon)
  require every day: Day {
    if horizon <= day < horizon + 7 { not trial.can_begin(lighting, item, opening, day, today) }
  }

  decreases first - earliest_day
  claim first < horizon or not trial.can_begin(lighting, item, opening, first, today)

  if first >= horizon + 7 and Period.between(first, first + 7 * trial.weeks - 1) is some(later) {
    waiting_cannot_help(lighting, item, opening, trial, horizon, first - 7, today)
    earlier = Period { first: first - 7, last: later.last - 7 }
    prove every surface in item.surfaces() {
      if surface.is_lit_at(opening)
          and bears(lighting, item.showings, surface, later, day => trial.dose_on(lighting, day)) {
        bears(lighting, item.showings, surface, earlier, day => trial.dose_on(lighting, day))
      }
    } by {
      a_week_earlier_is_as_good(lighting, item.showings, surface, trial, earlier, later)
    }
  }
}

proof fn a_week_earlier_is_as_good(
  lighting: Lighting,
  showings: [Showing],
  surface: Surface,
  trial: Trial,
  earlier: Period,
  later: Period,
) {
  require later.first == earlier.first + 7 and later.last == earlier.last + 7
  require lighting.hours.is_settled(earlier.first)
  require every it in showings {
    it.period.last + surface.allowance.span_days() <= earlier.first
  }

  require bears(lighting, showings, surface, later, day => trial.dose_on(lighting, day))
  claim bears(lighting, showings, surface, earlier, day => trial.dose_on(lighting, day))

  span = surface.allowance.span_days()
  prove every last in earlier.first..later.last + span {
    light_between(lighting, showings, surface, last - span + 1, last) == 0
  }

  prove every last in earlier.first..earlier.last + span {
    range_list(max(last - span + 1, earlier.first), min(last, earlier.last) + 1)
        .sum(day => trial.dose_on(lighting, day))
      == range_list(max(last + 7 - span + 1, later.first), min(last + 7, later.last) + 1)
        .sum(day => trial.dose_on(lighting, day))
  } by {
    weeks_give_the_same_light(
      lighting,
      trial,
      max(last - span + 1, earlier.first),
      min(last, earlier.last) + 1,
    )
  }
}

proof fn weeks_give_the_same_light(lighting: Lighting, trial: Trial, from: Int, to: Int) {
  require lighting.hours.is_settled(from) and earliest_day <= from and to + 6 <= latest_day
  decreases to - from
  claim range_list(from, to).sum(day => trial.dose_on(lighting, day))
    == range_list(from + 7, to + 7).sum(day => trial.dose_on(lighting, day))

  if from < to {
    weeks_give_the_same_light(lighting, trial, from, to - 1)
    weeks_repeat(lighting.hours, to - 1)
    weeks_repeat(lighting.hours.usual(), to - 1)
  }
}

proof fn less_light_has_room(
  lighting: Lighting,
  item: Item,
  opening: OpeningId?,
  period: Period,
  less: fn(Int) -> Int,
  more: fn(Int) -> Int,
) {
  require every day in period.first..=period.last { 0 <= less(day) <= more(day) }
  require has_room(lighting, item, opening, period, more)
  claim has_room(lighting, item, opening, period, less)

  prove every first in period.first..=period.last {
    every last in period.first..=period.last {
      0 <= range_list(first, last + 1).sum(less) <= range_list(first, last + 1).sum(more)
    }
  }
}
