import ./athletes { Athlete }
import ./crew { Jump }

fn sheet_of(clocks: [Seconds]) -> Timesheet {
  var sheet = Timesheet()
  for clock in clocks { sheet.pass_gate(clock) }
  sheet
}

fn crew_with_last_gap(last_gap: Int) -> Crew {
  var crew = Crew()
  for seat, athlete in Athlete.all {
    crew.try_boarding(seat, Jump(athlete, if seat == 3 { last_gap } else { 0 }, 0))
  }

  crew
}

test "splits are the differences between the clock's readings" {
  sheet = sheet_of([7.01, 15.00, 20.99, 26.10])
  expect sheet.splits == [7.01, 7.99, 5.99, 5.11]
  expect sheet.clock_at_gate(2) == 20.99 and sheet.clock_at_gate(4) is none
}

test "a time needs all four athletes and all four gates" {
  finished = sheet_of([7.01, 15.00, 20.99, 26.10])
  expect official_time(finished, crew_with_last_gap(0)) == 26.10
  expect official_time(finished, crew_with_last_gap(500)) is none
  expect official_time(sheet_of([7.01, 15.00, 20.99]), crew_with_last_gap(0)) is none
}
