// A case's last day in use.
part of lighting

pub fn Case.is_in_use(self, day: Int) -> Bool {
  claim result == not (@last_day is some(last) and last < day)

  day <= (@last_day else day)
}

// A case that the register doesn't know has no last day.
pub fn Lighting.is_in_use(self, id: CaseId, day: Int) -> Bool {
  claim result == not (@case(id) is some(case) and case.last_day is some(last) and last < day)

  @case(id)?.is_in_use(day) else true
}

// The part of a period that's over before a case is retired.
pub fn Lighting.days_in_use(self, id: CaseId, period: Period) -> Period? {
  claim every day: Int {
    (result is some(days) and days.has(day)) == (period.has(day) and @is_in_use(id, day))
  }

  last = @case(id)?.last_day else return period
  Period.between(period.first, min(period.last, last))
}

// A case's last day, if a period runs past it.
pub fn Lighting.outlasted_day(self, id: CaseId, period: Period) -> Day? {
  claim (result is none) == every day in period.first..=period.last { @is_in_use(id, day) }
  claim result is none or result == @case(id)?.last_day

  if @is_in_use(id, period.last) { none } else { @case(id)?.last_day }
}

pub fn Lighting.is_outlasted(self, id: CaseId, period: Period) -> Bool {
  @outlasted_day(id, period) is not none
}
