// Who gets aboard, and what that does to the sled's weight and balance.
import json { Json }
import ./athletes { Athlete, Centimeters, Speed }
import ./plan { Seat, seat_count }
import ./tiredness { Tiredness, fresh }

pub const empty_sled_kilograms = 210

// Nothing is ever measured as more than these.
pub const widest_gap = 99_999
pub const highest_speed = 9999

// How things stood when an athlete left the ice.
pub type Jump {
  pub readonly athlete: Athlete,
  pub readonly gap: Centimeters,
  pub readonly speed: Speed,
}
  claim 0 <= @gap <= widest_gap and 0 <= @speed <= highest_speed

pub Jump is Json

pub fn Jump.new(athlete: Athlete, gap: Centimeters, speed: Speed) -> Jump {
  proved require 0 <= gap <= widest_gap and 0 <= speed <= highest_speed

  Jump { athlete, gap, speed }
}

pub fn Jump.is_within_reach(self) -> Bool { @gap <= @athlete.reach }

pub fn Jump.is_slow_enough(self, legs: Tiredness) -> Bool { @speed <= legs.catch_speed(@athlete) }

pub type Place = empty | taken(Jump) | missed(Jump)
pub Place is Json

pub fn Place.is_taken(self) -> Bool { self is :taken(_) }

pub fn Place.jump(self) -> Jump? {
  match self {
    :empty => none
    :taken(jump) | :missed(jump) => jump
  }
}

fn Place.kilograms(self) -> Int {
  if self is :taken(jump) { jump.athlete.kilograms } else { 0 }
}

// The rule is written out again here, so that it doesn't rest on the functions that apply it.
spec fn is_fair(place: Place, legs: Tiredness) -> Bool {
  match place {
    :empty => true
    :taken(jump) => jump.gap <= jump.athlete.reach
      and jump.speed <= jump.athlete.catch_speed - legs.points(jump.athlete)
    :missed(jump) => jump.gap > jump.athlete.reach
      or jump.speed > jump.athlete.catch_speed - legs.points(jump.athlete)
  }
}

// What a seat adds to the sled, written out again for the same reason.
spec fn weight_in(place: Place) -> Int {
  match place {
    :taken(jump) => jump.athlete.kilograms
    :empty | :missed(_) => 0
  }
}

// The sled weighs what it does empty, plus those who are aboard.
pub spec fn true_kilograms(crew: Crew) -> Int {
  [first, second, third, fourth] = crew.places
  empty_sled_kilograms + weight_in(first) + weight_in(second) + weight_in(third) + weight_in(fourth)
}

// The center of weight is the average of where each kilogram is. The empty sled's is in the middle.
pub spec fn is_true_balance(crew: Crew, balance: Balance) -> Bool {
  [first, second, third, fourth] = crew.places
  (a, b, c, d) = (weight_in(first), weight_in(second), weight_in(third), weight_in(fourth))
  balance.forward == (900 * (a - d) + 300 * (b - c)) / true_kilograms(crew)
    and balance.right == 200 * (b + d - a - c) / true_kilograms(crew)
}

// `tiredness` is what they set off with, and what their jumps are judged by.
pub type Crew { pub readonly places: [Place; 4], pub readonly tiredness: Tiredness = fresh }
  claim every place in @places { is_fair(place, @tiredness) }

pub Crew is Json

// Whoever jumped for a seat is the athlete whom the boarding order put there.
pub spec fn follows_order(crew: Crew, order: [Athlete; 4]) -> Bool {
  every seat in 0..seat_count {
    match crew.places[seat] {
      :empty => true
      :taken(jump) | :missed(jump) => jump.athlete == order[seat]
    }
  }
}

// This athlete got in, by a jump that was within both of their limits, tired as they were.
pub spec fn is_aboard(crew: Crew, athlete: Athlete) -> Bool {
  any place in crew.places {
    place is :taken(jump)
      and jump.athlete == athlete
      and jump.gap <= athlete.reach
      and jump.speed <= athlete.catch_speed - crew.tiredness.points(athlete)
  }
}

pub fn Crew.new(legs: Tiredness = fresh) -> Crew {
  claim every place in result.places { place == :empty }
  claim result.tiredness == legs

  Crew { places: [:empty, :empty, :empty, :empty], tiredness: legs }
}

// Each seat gets one jump, so a miss is final.
pub fn Crew.try_boarding(edit self, seat: Seat, jump: Jump) {
  require @places[seat] == :empty
  claim @places[seat] == :taken(jump) or @places[seat] == :missed(jump)
  claim every other in 0..seat_count { other == seat or @places[other] == old @places[other] }
  claim @tiredness == old @tiredness

  // Someone who's left behind makes no difference to the sled.
  claim if @places[seat] is :missed(_) {
    @kilograms() == old @kilograms() and @balance() == old @balance()
  } else {
    @kilograms() == old @kilograms() + jump.athlete.kilograms
  }

  is_caught = jump.is_within_reach() and jump.is_slow_enough(@tiredness)
  @places[seat] = if is_caught { :taken(jump) } else { :missed(jump) }
}

pub fn Crew.is_complete(self) -> Bool {
  claim result == every place in @places { place is :taken(_) }

  @places.all(place => place.is_taken())
}

// The weight of the sled with whoever is in it.
pub fn Crew.kilograms(self) -> Int {
  claim result == true_kilograms(self)
  claim if (every place in @places { place is not :taken(_) }) { result == empty_sled_kilograms }

  empty_sled_kilograms + @loads()[0] + @loads()[1] + @loads()[2] + @loads()[3]
}

pub fn Crew.balance(self) -> Balance {
  claim is_true_balance(self, result)

  balance_of(@loads())
}

fn Crew.loads(self) -> [Int; 4] {
  [@places[0].kilograms(), @places[1].kilograms(), @places[2].kilograms(), @places[3].kilograms()]
}

// How many millimeters the center of weight is from the middle of the sled.
pub data Balance { forward: Int, right: Int }

// How many millimeters each seat is from the middle. Athletes stay on the side they got in from.
pub const seat_forward = [900, 300, -300, -900]
pub const seat_right = [-200, 200, -200, 200]

// The balance that a boarding order gives if nobody misses.
pub fn planned_balance(order: [Athlete; 4]) -> Balance {
  claim every crew: Crew {
    if follows_order(crew, order) and every place in crew.places { place is :taken(_) } {
      is_true_balance(crew, result)
    }
  }

  balance_of([order[0].kilograms, order[1].kilograms, order[2].kilograms, order[3].kilograms])
}

fn balance_of(loads: [Int; 4]) -> Balance {
  total = empty_sled_kilograms + loads[0] + loads[1] + loads[2] + loads[3]
  Balance { forward: moment(loads, seat_forward) / total, right: moment(loads, seat_right) / total }
}

fn moment(loads: [Int; 4], arms: [Int; 4]) -> Int {
  loads[0] * arms[0] + loads[1] * arms[1] + loads[2] * arms[2] + loads[3] * arms[3]
}
