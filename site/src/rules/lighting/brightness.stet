// The lux that a case is counted at: its reading, or what's assumed when it has none.
part of lighting

pub type AssumedLux = Int where 1 <= it <= most_lux, "Enter a whole number from 1 to 150,000."

// A case with no reading is taken to be as bright as it has ever been, and at least as bright as
// the museum's own figure.
pub fn Lighting.assumed_lux(self, case: Case) -> AssumedLux {
  claim result >= @least_assumed_lux
  claim every reading in case.readings { result >= reading.lux }
  claim result == @least_assumed_lux or any reading in case.readings { result == reading.lux }

  var brightest = @least_assumed_lux
  for reading in case.readings {
    if reading.lux > brightest { brightest = reading.lux }
  }

  brightest
}

pub fn Lighting.lux_on(self, id: CaseId, day: Int) -> Lux {
  case = @case(id) else return @least_assumed_lux
  @lux_in(case, day)
}

fn Lighting.lux_in(self, case: Case, day: Int) -> Lux {
  case.reading_on(day)?.lux else @assumed_lux(case)
}

pub data Brightness { lux: Lux, is_assumed: Bool }

// How bright a case is said to be on a day. It's none once the case is retired, although a showing
// there is still counted at `lux_on`.
pub fn Lighting.brightness_on(self, id: CaseId, day: Int) -> Brightness? {
  claim (result is not none) == @is_in_use(id, day)
  claim if result is some(it) {
    it.lux == @lux_on(id, day) and it.is_assumed == @is_unmeasured(id, day)
  }

  if not @is_in_use(id, day) { return none }
  Brightness { lux: @lux_on(id, day), is_assumed: @case(id)?.reading_on(day) is none }
}

pub data Stretch { period: Period, lux: Lux, is_assumed: Bool }

// No reading holds for the case on this day, so its light is assumed.
pub spec fn Lighting.is_unmeasured(self, id: CaseId, day: Int) -> Bool {
  case = @case(id) else return true
  every reading in case.readings { not case.holds(reading, day) }
}

spec fn Lighting.is_true_of(self, id: CaseId, run: Stretch) -> Bool {
  every day in run.period.first..=run.period.last {
    run.lux == @lux_on(id, day) and run.is_assumed == @is_unmeasured(id, day)
  }
}

// Splits a period into the runs of days over which a case's brightness stays the same.
pub fn Lighting.stretches(self, id: CaseId, period: Period) -> List<Stretch> {
  claim every day in period.first..=period.last {
    any run in result { run.period.has(day) }
  }

  claim every run in result {
    period.has(run.period.first) and period.has(run.period.last) and @is_true_of(id, run)
  }

  claim result.sum(run => if run.is_assumed { run.period.days() } else { 0 })
    == range_list(period.first, period.last + 1).count(day => @is_unmeasured(id, day))

  var found = List<Stretch>()
  for day in period.first..=period.last {
    invariant if found.last() is some(run) {
      run.period.last == day - 1
    } else {
      day == period.first
    }

    invariant every run in found {
      period.first <= run.period.first and run.period.last < day and @is_true_of(id, run)
    }

    (lux, is_assumed) = (@lux_on(id, day), @case(id)?.reading_on(day) is none)
    prove is_assumed == @is_unmeasured(id, day)
    if found.last() is some(run) and run.lux == lux and run.is_assumed == is_assumed {
      found[found.size - 1].period.last = day
    } else {
      found.push(Stretch { period: Period { first: day, last: day }, lux, is_assumed })
    }
  }

  found
}

// The runs of days in a period for which a case has no reading.
pub fn Lighting.gaps(self, id: CaseId, period: Period) -> List<Period> {
  claim every day: Int {
    (any gap in result { gap.has(day) }) == (period.has(day) and @is_unmeasured(id, day))
  }

  @stretches(id, period).filter(it => it.is_assumed).map(it => it.period)
}

pub fn Lighting.unmeasured_days(self, id: CaseId, period: Period) -> Int {
  claim result == range_list(period.first, period.last + 1).count(day => @is_unmeasured(id, day))

  @gaps(id, period).sum(gap => gap.days())
}
