import ./course { Course }
import ./plan { Plan }
import ./run { Run }
import ./samples { bold, crashing_plan, glacier_plans, plan_of, usual_order, with_marks }
import ./tracks { Track }

fn entries_of(track: Track, plans: [Plan]) -> List<Entry> {
  List.filled_by(plans.size, at => Entry.of(at + 1, Run(Course(track), plans[at])))
}

fn figures(records: Records?) -> List<(Seconds, Int)> {
  (records else return []).sections.map(record => (record.split, record.number))
}

test "each record is the best split in its section, whichever run it's from" {
  records = records_of(entries_of(:glacier, glacier_plans()))
  expect figures(records) == [(6.75, 1), (9.93, 3), (7.01, 2), (6.11, 2)]
  expect records?.dream_time() == 29.80
}

test "a tie stays with the earlier run, even if that's counted last" {
  plans = [bold, plan_of(5, usual_order, [22, 26, 30, 34])]
  entries = entries_of(:meadow, plans)
  records = each(records_of(entries), records_of(entries[..1], known: records_of(entries[1..])))
  expect figures(records) == [(6.75, 1), (6.71, 2), (5.11, 1), (4.38, 1)]
  expect records?.dream_time() == 22.95
}

test "a run with no time sets no record, however quick its splits" {
  void = each(with_marks([22, 26, 30, 56]), crashing_plan())
  entries = entries_of(:glacier, [void, Plan()])
  expect entries[0].sheet.splits[0] < entries[1].sheet.splits[0]
  expect records_of([]) is none and records_of(entries[..1]) is none
  expect figures(records_of(entries)) == entries[1].sheet.splits.map(split => (split, 2))
}
