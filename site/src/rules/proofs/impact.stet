// Why an effect only has to look at the days between the first change and the last.
part of impact

proof fn other_spans_are_unchanged(
  before: Register,
  after: Register,
  item: Item,
  surface: Surface,
  now: Ledger,
  from: Int,
  to: Int,
) {
  require every day: Int {
    now.entry(day) == light_on(after.lighting, item.showings, surface, day)
  }

  require every day: Int {
    from <= day <= to
      or now.entry(day)
        == if has_new_allowance(before, item, surface) {
          0
        } else {
          light_on(before.lighting, before.showings_of(item.id), surface, day)
        }
  }

  claim changed_spans_are_within(before, after, item, surface)
    or any last in from..to + surface.allowance.span_days() {
      surface.allowance.is_exceeded(now, last)
    }
}
