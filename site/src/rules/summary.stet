// The few things about an object that a list shows.
import ./calendar { Day }
import ./item { Item }
import ./lighting { Lighting }
import ./rest { Trial, next_showing }
import ./standing { Standing, has_excess, tightest_now }

pub table State | label: Str       | tone: Literal {
  over          | "Over allowance" | "danger"
  on_show       | "On show"        | "primary"
  booked        | "Booked"         | "booked"
  resting       | "Resting"        | "resting"
  available     | "Available"      | "success"
}

pub data Summary { standing: Standing, state: State, next: Day? }

pub fn summarize(lighting: Lighting, item: Item, trial: Trial, today: Day) -> Summary {
  claim (result.state == :over) == has_excess(lighting, item, today)
  claim result.next == next_showing(lighting, item, trial, today)?.day

  standing = tightest_now(lighting, item, today)
  next = next_showing(lighting, item, trial, today)?.day

  // An object that can never take the trial rests for as long as any of its light still counts.
  is_ready = if next is some(day) { day == today } else { standing.span.light == 0 }
  is_shown = item.showings.any(it => it.period.has(today))
  is_booked = item.showings.any(it => it.period.first > today)
  Summary { standing, next, state: state_of(standing.is_over(), is_shown, is_booked, is_ready) }
}

table state_of(is_over: Bool, is_shown: Bool, is_booked: Bool, is_ready: Bool) -> State {
  true | _    | _    | _    => :over
  _    | true | _    | _    => :on_show
  _    | _    | true | _    => :booked
  _    | _    | _    | true => :available
  _    | _    | _    | _    => :resting
}
