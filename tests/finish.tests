// Values that must be finished. test/refused.sh checks that a caller can't drop one.
import flatsorted { Entry, FlatMap }
import ./model { ascending }

unique type Hold { car: Int } must finish

type Holds = FlatMap<Int, Hold>

// Notes each car whose hold has been finished.
type Desk { finished: List<Int> = [] }

fn Desk.finish(edit self, take hold: Hold) {
  Hold { car } = take hold
  @finished.push(car)
}

fn Desk.finish_any(edit self, take found: Hold?) -> Int? {
  hold = try take found
  car = hold.car
  @finish(hold)
  car
}

fn Desk.finish_all(edit self, take entries: List<Entry<Int, Hold>>) -> List<(Int, Int)> {
  cars = pairs(entries)
  for entry in take entries { @finish(take entry.value) }
  cars
}

fn pairs(entries: [Entry<Int, Hold>]) -> List<(Int, Int)> {
  entries.map(entry => (entry.key, entry.value.car))
}

fn holds_of(cars: [(Int, Int)]) -> List<Entry<Int, Hold>> {
  var entries = List<Entry<Int, Hold>>()
  for (key, car) in cars { entries.push(Entry { key, value: Hold { car } }) }
  entries
}

test "each of six holds on cars is finished exactly once" {
  var holds = Holds.new(), desk = Desk {}
  expect desk.finish_any(holds.insert(6, Hold { car: 1 }, ascending)) is none
  expect desk.finish_any(holds.insert(9, Hold { car: 2 }, ascending)) is none
  expect desk.finish_any(holds.insert(12, Hold { car: 3 }, ascending)) is none
  expect desk.finish_any(holds.insert(9, Hold { car: 4 }, ascending)) == 2

  batch = holds_of([(15, 5), (6, 6)])
  holds.insert_batch_with(batch, ascending, (edit _stored, take added) => desk.finish(added))
  expect desk.finished == [2, 6]
  expect holds.get(9, ascending)?.car == 4
  expect pairs(holds.range(9, 15, ascending)) == [(9, 4), (12, 3)]

  expect desk.finish_all(holds.remove_batch([12, 20], ascending).into_entries()) == [(12, 3)]
  expect desk.finish_all(holds.change_keys(ascending, time => time / 10 * 10)) == [(0, 1)]
  expect pairs(holds.entries) == [(0, 4), (10, 5)]
  expect desk.finish_all(holds.remove_from(10, ascending).into_entries()) == [(10, 5)]
  expect desk.finish_all(holds.into_entries()) == [(0, 4)]
  expect desk.finished == [2, 6, 3, 1, 5, 4]
}
