// Why the search for the longest run may skip the runs that it does.
part of longest_run

proof fn the_room_tells(room: Room, lamp: Ledger, wanted: Showing, run: Period) {
  require are_for(room, lamp, wanted)
  require wanted.period.includes(run)
  claim (has_room(room.lighting, room.item, room.opening, run, day => lamp.entry(day))
      and is_in_reach(room.lighting, room.item.showings, room.place, run, room.today))
    == can_run(room.lighting, room.item, wanted, run, room.today)

  part = wanted.during(run)
  only_its_own_days_count(
    room.lighting,
    room.item,
    room.opening,
    run,
    day => lamp.entry(day),
    day => dose_of(room.lighting, part, day),
  )
  the_check_agrees(room.lighting, room.item, part, room.today)
}

proof fn longer_runs_fail(
  lighting: Lighting,
  item: Item,
  wanted: Showing,
  run: Period,
  today: Day,
) {
  require wanted.period.first >= today and not can_run(lighting, item, wanted, run, today)
  claim every longer: Period {
    not (wanted.period.includes(longer)
      and longer.includes(run)
      and can_run(lighting, item, wanted, longer, today))
  }

  prove every longer: Period {
    if wanted.period.includes(longer)
        and longer.includes(run)
        and can_run(lighting, item, wanted, longer, today) {
      can_run(lighting, item, wanted, run, today)
    }
  } by {
    prove every surface in item.surfaces() {
      spares(lighting, item.showings, item.showings + [wanted.during(run)], surface, today)
    } by {
      fewer_days_spare_too(lighting, item.showings, wanted.during(longer), run, surface, today)
    }
  }
}

proof fn fewer_days_spare_too(
  lighting: Lighting,
  others: [Showing],
  whole: Showing,
  run: Period,
  surface: Surface,
  today: Day,
) {
  require whole.period.includes(run) and spares(lighting, others, others + [whole], surface, today)
  claim spares(lighting, others, others + [whole.during(run)], surface, today)

  (fewer, more) = (others + [whole.during(run)], others + [whole])
  prove every day: Int {
    light_on(lighting, fewer, surface, day) <= light_on(lighting, more, surface, day)
  }
}

proof fn shorter_runs_open_less(hours: OpeningHours, first: Int, last: Int) {
  claim every run: Period {
    if first <= run.first and run.last <= last {
      open_days(hours, run.first, run.last) <= open_days(hours, first, last)
    }
  }
}
