import ./plan { Plan }
import ./samples { bold, campaign_of, steady_plans, winning_plans, with_marks }
import ./teams { Team, entrant_of }

fn all_rivals() -> List<Entrant> { Team.all.map(entrant_of) }

fn line_of(row: Standing) -> Text {
  placing = row.placing else return "{row.entrant.name()} out {row.entrant.campaign.exit() else 0}"
  "{placing.place} {row.entrant.name()} {placing.total} +{placing.gap}"
}

fn lines_after(plans: [Plan]) -> List<Text> {
  standings_of(field_of(campaign_of(plans), all_rivals())).map(line_of)
}

test "the lowest total leads" {
  expect lines_after([bold]) == [
    "1 Our team 22.96 +0.00",
    "2 Hotheads 22.98 +0.02",
    "3 Alpine Express 23.06 +0.10",
    "4 Polar Post 23.30 +0.34",
    "5 Snow Geese 23.60 +0.64",
    "6 Tea Trays 24.01 +1.05",
  ]
  expect lines_after([bold, with_marks([22, 24, 27, 29])])[..2]
    == ["1 Hotheads 46.01 +0.00", "2 Our team 46.06 +0.05"]
}

test "the rivals finish without us, and those who are out come last, the latest first" {
  expect lines_after([bold, bold]) == [
    "1 Alpine Express 158.83 +0.00",
    "2 Polar Post 160.08 +1.25",
    "3 Snow Geese 161.71 +2.88",
    "4 Tea Trays 163.82 +4.99",
    "Hotheads out 4",
    "Our team out 2",
  ]
  expect lines_after(steady_plans()[..4] + [with_marks([50, 52, 54, 56])])[4..]
    == ["Our team out 5", "Hotheads out 4"]
}

test "Hotheads board right on a tired limit twice, and aren't seen to go out until our heat 4" {
  heats = entrant_of(:hotheads).campaign.heats
  expect heats.map(entry => entry.time()) == [22.98, 23.03, 26.31, none]
  expect heats[1..].map(entry => entry.crew.tiredness.catch_speed(:kofi)) == [421, 421, 412]
  expect heats[1..].map(entry => entry.crew.places[2].jump()?.speed) == [421, 421, 420]
  expect lines_after(steady_plans()[..3])[0] == "1 Hotheads 72.32 +0.00"
  expect lines_after(steady_plans()[..4])[5] == "Hotheads out 4"
}

test "equal totals share a place and its medal, and the next place is skipped" {
  expect lines_after(steady_plans())[1..5] == [
    "2 Our team 160.08 +1.25",
    "2 Polar Post 160.08 +1.25",
    "4 Snow Geese 161.71 +2.88",
    "5 Tea Trays 163.82 +4.99",
  ]
  rivals = all_rivals()
  totals: List<Seconds> = [158.83, 158.84, 160.08, 160.09, 161.71, 161.72]
  expect totals.map(total => cup_medal(total, rivals))
    == [:gold, :silver, :silver, :bronze, :bronze, none]
}

test "Alpine Express can be beaten" {
  expect entrant_of(:alpine_express).campaign.heats.map(entry => entry.time())
    == [23.06, 23.09, 26.32, 26.33, 30.00, 30.03]
  expect lines_after(winning_plans())[..2]
    == ["1 Our team 158.76 +0.00", "2 Alpine Express 158.83 +0.07"]
}
