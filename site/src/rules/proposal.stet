// A change that's waiting for the curator's decision, with the ways in which it could be saved.
import ./booked_days { booked_showings }
import ./calendar { Day }
import ./impact { Impact, gains_past_light, impacts }
import ./register { Register }
import ./scheduling { carries_all_on, redating }
import ./shortening { Cuts, is_cut_from, keeps_booked_days, keeps_to_its_cases, shortened }

pub data Proposal {
  before: Register,
  after: Register,
  // The day on which it was worked out.
  today: Day,
  impacts: List<Impact>,
  // The change just as it was asked for, unless the rules forbid that.
  as_asked: Register?,
  // The change with showings cut back to fit, if any need to be and that's enough.
  cut_back: Register?,
  // Which days `cut_back` was allowed to cut.
  cuts: Cuts,
}

pub fn Proposal.new(before: Register, after: Register, today: Day) -> Proposal {
  claim identical(result.before, before)
    and identical(result.after, after)
    and result.today == today
  claim is_permutation(result.impacts, impacts(before, after, today))
  claim result.as_asked == if before.permits(after, today) { some(after) } else { none }
  claim if result.cut_back is some(offered) { before.permits(offered, today) }
  claim if result.cut_back is some(offered) {
    offered.has_same_past(after, today)
      and offered.exhibitions == after.exhibitions
      and every i, it in offered.items { is_cut_from(it, after.items[i], today) }
  }

  claim if result.cut_back is some(offered) and result.cuts == :new_days {
    every i, it in after.items {
      keeps_booked_days(offered.items[i], it, booked_showings(before, after, it.id, today))
    }
  }

  claim if result.cut_back is some(offered) {
    every i, it in after.items {
      offered.items[i] == it
        or keeps_to_its_cases(
          after.lighting,
          offered.items[i],
          booked_showings(before, after, it.id, today),
          today,
        )
    }
  }

  claim (result.cuts == :new_days)
    == (redating(before, after) is some(dates)
      and (dates.only_adds_coming_days(today)
        or (result.as_asked is none
          and every it in result.impacts { not gains_past_light(before, after, it.item, today) })))

  // The harm that must never happen: an extension by coming days costs an object a booked day.
  claim if redating(before, after) is some(dates)
      and dates.only_adds_coming_days(today)
      and carries_all_on(after, before)
      and result.cut_back is some(offered) {
    every i, it in before.items {
      every booked in it.showings {
        every day in booked.period.first..=booked.period.last {
          offered.items[i].is_shown(booked, day)
        }
      }
    }
  }

  affected = impacts(before, after, today).sorted_by(it => not it.is_troubled())
  is_permitted = before.permits(after, today)
  cuts = cuts_for(before, after, affected, is_permitted, today)
  var cut = copy after
  for at, edit item in cut.items {
    invariant every i in 0..at {
      cuts == :coming_days
        or keeps_booked_days(
          cut.items[i],
          after.items[i],
          booked_showings(before, after, after.items[i].id, today),
        )
    }

    if affected.any(it => it.item.id == item.id and it.is_troubled()) {
      item =
        shortened(after.lighting, item, booked_showings(before, after, item.id, today), today, cuts)
    }
  }

  Proposal {
    before,
    after,
    today,
    impacts: affected,
    as_asked: if is_permitted { after } else { none },
    cut_back: if cut != after and before.permits(cut, today) { cut } else { none },
    cuts,
  }
}

// An exhibition's new dates are a plan, so when they don't fit it's they that give way. But light
// that they add to the past is a fact, and other bookings may have to make room for it.
fn cuts_for(
  before: Register,
  after: Register,
  affected: [Impact],
  is_permitted: Bool,
  today: Day,
) -> Cuts {
  dates = redating(before, after) else return :coming_days
  if dates.only_adds_coming_days(today) { return :new_days }
  if is_permitted or affected.any(it => gains_past_light(before, after, it.item, today)) {
    :coming_days
  } else {
    :new_days
  }
}
