import ./fixtures { bright, heron, museum, museum_around, period, showing, today, with_venues }
import ./hours { SpecialDays }
import ./item { OpeningId }
import ./sample { sample_register }

expect read_backup(write_backup(sample_register(today))) == sample_register(today)
expect read_backup(write_backup(Register())) == Register()
expect read_backup(`{}`) is none

test "a backup whose records don't agree is refused" {
  var damaged = sample_register(today)
  match each(0..6) {
    0 => damaged.lighting.cases.clear()
    1 => damaged.exhibitions.clear()
    2 => damaged.items[1].id = damaged.items[0].id
    3 => damaged.items[0].showings[0].opening = OpeningId(9)
    4 => damaged.items[0].showings[0].period.first -= 1
    else => damaged.items[0].showings[1] = damaged.items[0].showings[0]
  }

  expect read_backup(write_backup(damaged)) is none
}

expect read_backup(write_backup(with_venues(museum([])))) == with_venues(museum([]))

test "a backup whose venues don't agree with its cases, or with each other, is refused" {
  var damaged = with_venues(museum([]))
  fair = SpecialDays { id: 1, reason: "Fair", period: period("2027-04-01", "2027-04-02"), hours: 9 }
  match each(0..3) {
    0 => damaged.lighting.venues.truncate(1)
    1 => damaged.lighting.venues.push(damaged.lighting.venues[0])
    else => damaged.lighting.venues[1].hours.special_days = [fair, fair]
  }

  expect read_backup(write_backup(damaged)) is none
}

test "a backup from before there were venues has every case at the museum" {
  text = """
    \{"items":[\{"id":1,"title":"Heron","maker":"","number":"","medium":"watercolor",
    "allowance":\{"lux_hours":30000,"years":1},"companion_set":"Birds","openings":[],
    "showings":[\{"exhibition":1,"case":1,"period":\{"first":20819,"last":20838}}]}],
    "exhibitions":[\{"id":1,"title":"Spring","period":\{"first":20819,"last":20838}}],
    "lighting":\{"cases":[\{"id":1,"name":"Bright","gallery":"",
    "readings":[\{"id":1,"period":\{"first":18262,"last":25566},"lux":100}]},
    \{"id":2,"name":"Dim","gallery":"",
    "readings":[\{"id":2,"period":\{"first":18262,"last":25566},"lux":25}]},
    \{"id":3,"name":"Unmeasured","gallery":"","readings":[]}],
    "hours":\{"first_week":[10.00,10.00,10.00,10.00,10.00,10.00,10.00],
    "timetables":[],"special_days":[]},"least_assumed_lux":200}}
    """
  expect read_backup(text) == museum_around(heron([showing(bright, "2027-01-01", "2027-01-20")]))
}
