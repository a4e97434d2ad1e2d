// A case's last day in use.
part of lighting

pub fn Case.is_in_use(self, day: Int) -> Bool {
  claim result == not (@last_day is some(last) and last < day)

  day <= (@last_day else day)
}

// A case that the register doesn't know has no last day.
pub fn Lighting.is_in_use(self, id: CaseId, day: Int) -> Bool {
  claim result == not (@case(id) is some(case) and case.last_day is some(last) and last < day)

  @case(id)?.is_in_use(day) else true
}

// The part of a period that's over before a case is retired.
pub fn Lighting.days_in_use(self, id: CaseId, period: Period) -> Period? {
  claim every day: Int {
    (result is some(days) and days.has(day)) == (period.has(day) and @is_in_use(id, day))
  }

  last = @case(id)?.last_day else return period
  Period.between(period.first, min(period.last, last))
}
