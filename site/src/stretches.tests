import ../../share/clock { span }

fn stint(member_id: Str, start: Int, end: Int) -> Stint {
  Stint { member_id, span: Span { start, end } }
}

test "a stretch lasts until someone comes or goes, whatever their machines do" {
  stints = [stint("bayo", 0, 30), stint("ada", 20, 40), stint("bayo", 25, 35), stint("ada", 40, 45)]
  expect stretches_of(Span { start: 10, end: 50 }, stints) == [
    Stretch { start: 10, end: 20, crew: ["bayo"] },
    Stretch { start: 20, end: 35, crew: ["ada", "bayo"] },
    Stretch { start: 35, end: 45, crew: ["ada"] },
    Stretch { start: 45, end: 50, crew: [] },
  ]
}

test "ticks fall on round times of the wall clock" {
  expect ticks_of(span("2027-02-27", "10:10", "11:00")).map(clock.time_text)
    == ["10:15", "10:30", "10:45", "11:00"]
  expect ticks_of(span("2027-02-27", "21:30", "05:00")).map(clock.time_text)
    == ["22:00", "00:00", "02:00", "04:00"]
}
