// Why the search for the longest run may skip the runs that it does.
part of longest_run

proof fn the_room_tells(room: Room, lamp: Ledger, wanted: Showing, run: Period) {
  require room.opening == wanted.opening and is_lamp_of(lamp, room.lighting, wanted)
  require wanted.period.includes(run)
  claim has_room(room.lighting, room.item, room.opening, run, day => lamp.entry(day))
    == can_run(room.lighting, room.item, wanted, run)

  part = wanted.during(run)
  only_its_own_days_count(
    room.lighting,
    room.item,
    room.opening,
    run,
    day => lamp.entry(day),
    day => dose_of(room.lighting, part, day),
  )
  the_check_agrees(room.lighting, room.item, part, wanted.period.first)
}

proof fn longer_runs_fail(lighting: Lighting, item: Item, wanted: Showing, run: Period) {
  require not can_run(lighting, item, wanted, run)
  claim every longer: Period {
    not (longer.includes(run) and can_run(lighting, item, wanted, longer))
  }

  prove every longer: Period {
    if longer.includes(run) and can_run(lighting, item, wanted, longer) {
      can_run(lighting, item, wanted, run)
    }
  } by {
    prove every surface in item.surfaces() {
      spares(
        lighting,
        item.showings,
        item.showings + [wanted.during(run)],
        surface,
        wanted.period.first,
      )
    } by {
      fewer_days_spare_too(
        lighting,
        item.showings,
        wanted.during(longer),
        run,
        surface,
        wanted.period.first,
      )
    }
  }
}

proof fn fewer_days_spare_too(
  lighting: Lighting,
  others: [Showing],
  whole: Showing,
  run: Period,
  surface: Surface,
  today: Day,
) {
  require whole.period.includes(run) and spares(lighting, others, others + [whole], surface, today)
  claim spares(lighting, others, others + [whole.during(run)], surface, today)

  (fewer, more) = (others + [whole.during(run)], others + [whole])
  prove every day: Int {
    light_on(lighting, fewer, surface, day) <= light_on(lighting, more, surface, day)
  }
}

proof fn shorter_runs_open_less(hours: OpeningHours, first: Int, last: Int) {
  claim every run: Period {
    if first <= run.first and run.last <= last {
      open_days(hours, run.first, run.last) <= open_days(hours, first, last)
    }
  }
}
