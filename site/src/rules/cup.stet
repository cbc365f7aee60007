// What the page keeps of the Cup: our heats in this one, and the best total.
import json { Json }
import ./campaign { Campaign, Heat, heat_count }
import ./plan { Plan }
import ./run { Run }
import ./timing { Seconds }

// `earlier_best` leaves this Cup out, so that its last heat can be hidden while it's on the ice.
pub type Cup { pub readonly ours: Campaign, earlier_best: Seconds? }
pub Cup is Json

pub fn Cup.new() -> Cup { Cup { ours: Campaign(), earlier_best: none } }

pub fn Cup.is_over(self) -> Bool { @ours.next_heat() is none }
pub fn Cup.is_under_way(self) -> Bool { not @ours.heats.is_empty() and not @is_over() }

// Our total, if six heats stand.
pub fn Cup.final_total(self) -> Seconds? {
  claim (result is not none)
    == (@ours.heats.size == 6 and every entry in @ours.heats { entry.time() is not none })
  claim result is none or result == @ours.total()

  if @ours.heats.size == heat_count { @ours.total() } else { none }
}

// The lowest six-heat total, in this Cup or any before it.
pub fn Cup.best(self) -> Seconds? {
  claim result == @earlier_best or result == @final_total()
  claim if @earlier_best is some(earlier) { result is some(best) and best <= earlier }
  claim if @final_total() is some(total) { result is some(best) and best <= total }

  total = @final_total() else return @earlier_best
  if @earlier_best is some(earlier) and earlier <= total { earlier } else { total }
}

pub fn Cup.run_heat(edit self, heat: Heat, plan: Plan) -> Run? {
  claim (result is not none) == (old @ours.next_heat() == heat)
  claim every at, before in old @ours.heats { @ours.heats.get(at) == before }
  claim if old @best() is some(before) { @best() is some(best) and best <= before }

  @ours.run_heat(heat, plan)
}

pub fn Cup.start_again(edit self) {
  claim @ours.heats.is_empty() and @best() == old @best()

  @earlier_best = @best()
  @ours = Campaign()
}

// How things stood after a number of heats.
pub fn Cup.up_to(self, count: Size) -> Cup { Cup { ..self, ours: @ours.up_to(count) } }
