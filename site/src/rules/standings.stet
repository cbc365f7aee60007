// Who's where in the Cup.
import ./campaign { Campaign, heat_count }
import ./medals { Medal }
import ./teams { Entrant }
import ./timing { Seconds }

// `gap` is how far a team is behind the leader.
pub data Placing { place: Int, total: Seconds, gap: Seconds }

// A team that's out has no placing.
pub data Standing { entrant: Entrant, placing: Placing? }

// Our team, and the rivals as far as we may see them. If we're out, they finish without us.
pub fn field_of(ours: Campaign, rivals: [Entrant]) -> List<Entrant> {
  claim result.size == rivals.size + 1 and result[0] == Entrant { team: none, campaign: ours }
  claim every at, rival in rivals {
    (shown, all) = (result[at + 1].campaign.heats, rival.campaign.heats)
    is_hiding = ours.total() is not none and ours.heats.size < all.size
    result[at + 1].team == rival.team
      and shown == if is_hiding { all[..ours.heats.size] } else { all[..] }
  }

  count = if ours.exit() is none { ours.heats.size } else { heat_count }
  seen = rivals.map(rival => Entrant { team: rival.team, campaign: rival.campaign.up_to(count) })
  [Entrant { team: none, campaign: ours }] + seen
}

spec fn is_lower(entrant: Entrant, total: Seconds) -> Bool {
  entrant.campaign.total() is some(own) and own < total
}

// Equal totals share a place, and the next place is skipped.
fn place_of(total: Seconds, field: [Entrant]) -> Int {
  claim result == 1 + field.count(other => is_lower(other, total))

  1 + field.count(other => other.campaign.total() is some(theirs) and theirs < total)
}

// The gap is to a team that nobody is ahead of.
spec fn is_true_placing(placing: Placing?, entrant: Entrant, field: [Entrant]) -> Bool {
  placing?.total == entrant.campaign.total()
    and if placing is some(own) {
      own.place == 1 + field.count(other => is_lower(other, own.total))
        and (any other in field {
          other.campaign.total()?.units == own.total.units - own.gap.units
        })
        and every other in field {
          if other.campaign.total() is some(theirs) {
            own.total.units - own.gap.units <= theirs.units
          }
        }
    }
}

fn placing_of(entrant: Entrant, field: [Entrant]) -> Placing? {
  proved require field.has(entrant)
  claim is_true_placing(result, entrant, field)

  total = try entrant.campaign.total()
  var lowest = total
  for other in field {
    if other.campaign.total() is some(theirs) and theirs < lowest { lowest = theirs }
  }

  Placing { place: place_of(total, field), total, gap: total - lowest }
}

// The lowest total is first. Those who are out come last, and the latest to go is first of them.
spec fn may_precede(upper: Campaign, lower: Campaign) -> Bool {
  match (upper.total(), lower.total()) {
    (some(first), some(second)) => first <= second
    (some(_), none) => true
    (none, some(_)) => false
    (none, none) => upper.heats.size >= lower.heats.size
  }
}

fn rank_of(campaign: Campaign) -> (Int, Int) {
  if campaign.total() is some(total) { (0, total.units) } else { (1, -campaign.heats.size) }
}

// Teams that are level stay in the field's order.
pub fn standings_of(field: [Entrant]) -> List<Standing> {
  claim is_permutation(result.map(row => row.entrant), field)
  claim every row in result { is_true_placing(row.placing, row.entrant, field) }
  claim every at in 1..result.size {
    may_precede(result[at - 1].entrant.campaign, result[at].entrant.campaign)
  }

  ranked = field.sorted_by(entrant => rank_of(entrant.campaign))
  ranked.map(entrant => Standing { entrant, placing: placing_of(entrant, field) })
}

pub table medal_at(place: Int) -> Medal? {
  1    => :gold
  2    => :silver
  3    => :bronze
  else => none
}

// The medal that a six-heat total wins, against rivals who have finished.
pub fn cup_medal(total: Seconds, rivals: [Entrant]) -> Medal? {
  spec ahead = rivals.count(rival => is_lower(rival, total))
  claim (result == :gold) == (ahead == 0)
  claim (result == :silver) == (ahead == 1)
  claim (result == :bronze) == (ahead == 2)

  medal_at(place_of(total, rivals))
}
