import json
import ./samples {
  bold, campaign_of, crashing_plan, reordered, steady_plans, winning_plans, with_marks,
}

fn times(campaign: Campaign) -> List<Seconds?> { campaign.heats.map(entry => entry.time()) }
fn points(legs: Tiredness) -> [Int; 4] { [legs.bruno, legs.ingrid, legs.kofi, legs.pip] }

test "a bold first heat tires the team, so that the same plan puts it out" {
  var campaign = campaign_of([bold])
  expect campaign.total() == 22.96 and points(campaign.tiredness()) == [2, 6, 10, 14]
  expect campaign.tiredness().pace(:kofi) == 390 and campaign.tiredness().catch_speed(:kofi) == 420

  second = campaign.run_heat(2, bold) else panic("heat 2 was refused")
  expect second.crew.places[2] is :missed(jump) and jump.speed == 424
  expect campaign.exit() == 2 and campaign.total() is none
  expect campaign.run_heat(3, Plan()) is none
}

test "points are halved after heat 2, once its own are added" {
  campaign = campaign_of([bold, with_marks([22, 24, 27, 29])])
  expect campaign.heats[1].sheet.splits == [6.81, 6.77, 5.12, 4.40]
  expect campaign.total() == 46.06 and points(campaign.tiredness()) == [2, 5, 8, 11]
}

test "six heats add up, and there's no seventh" {
  steady = campaign_of(steady_plans())
  expect times(steady) == [23.30, 23.30, 26.53, 26.55, 30.19, 30.21]
  expect steady.total() == 160.08 and steady.next_heat() is none and steady.exit() is none

  winning = campaign_of(winning_plans())
  expect times(winning) == [22.98, 23.12, 26.29, 26.34, 29.99, 30.04] and winning.total() == 158.76
  expect winning.heats.map(entry => points(entry.crew.tiredness))
    == [[0, 0, 0, 0], [2, 6, 9, 11], [2, 5, 7, 9], [4, 9, 14, 18], [3, 6, 10, 13], [5, 10, 17, 22]]
}

test "points go to the athlete and not the seat, and an early mark gives none back" {
  var campaign = campaign_of([reordered])
  expect campaign.total() == 22.88 and points(campaign.tiredness()) == [3, 9, 12, 1]
  _ = campaign.run_heat(2, with_marks([10, 12, 14, 20]))
  expect points(campaign.tiredness()) == [1, 4, 6, 0]
}

test "a crash puts the team out, though everyone was aboard" {
  easy = with_marks([14, 16, 18, 20])
  campaign = campaign_of([easy, easy, easy, easy, crashing_plan()])
  expect campaign.heats[4].crew.is_complete()
  expect campaign.exit() == 5 and campaign.total() is none and campaign.next_heat() is none
  expect campaign.up_to(4).next_heat() == 5
}

test "a heat can't be run twice, or out of turn" {
  var campaign = campaign_of([bold])
  expect campaign.run_heat(each(1, 3), Plan()) is none
  expect campaign == campaign_of([bold])
}

test "a saved campaign isn't read if its points or its heats have been changed" {
  campaign = campaign_of([bold, with_marks([22, 24, 27, 29])])
  saved = json.encode(campaign)
  expect json.try_decode<Campaign>(saved) == campaign

  (truth, forgery) =
    each((`"kofi":10`, `"kofi":9`), (`"pip":0`, `"pip":1`), (`"number":2`, `"number":1`))
  expect json.try_decode<Campaign>(saved.replace(truth, forgery)) is none
}
