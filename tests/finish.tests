// Values that must be finished. test/refused.sh checks that a caller can't drop one.
import flatsorted { Entry, FlatMap, FlatSet }
import random
import ./helpers { ascending, pairs }

unique type Hold { car: Int } must finish

type Holds = FlatMap<Int, Hold>

// Notes each car whose hold has been finished.
type Desk { finished: List<Int> = [] }

fn Desk.finish(edit self, take hold: Hold) {
  Hold { car } = take hold
  @finished.push(car)
}

fn Desk.finish_any(edit self, take found: Hold?) -> Int? {
  hold = try take found
  car = hold.car
  @finish(hold)
  car
}

fn Desk.finish_all(edit self, take entries: List<Entry<Int, Hold>>) -> List<(Int, Int)> {
  cars = cars_of(entries)
  for entry in take entries { @finish(take entry.value) }
  cars
}

fn cars_of(entries: [Entry<Int, Hold>]) -> List<(Int, Int)> {
  entries.map(entry => (entry.key, entry.value.car))
}

fn holds_of(cars: [(Int, Int)]) -> List<Entry<Int, Hold>> {
  var entries = List<Entry<Int, Hold>>()
  for (key, car) in cars { entries.push(Entry { key, value: Hold { car } }) }
  entries
}

test "each of six holds on cars is finished exactly once" {
  var holds = Holds.new(), desk = Desk {}
  expect desk.finish_any(holds.insert(6, Hold { car: 1 }, ascending)) is none
  expect desk.finish_any(holds.insert(9, Hold { car: 2 }, ascending)) is none
  expect desk.finish_any(holds.insert(12, Hold { car: 3 }, ascending)) is none
  expect desk.finish_any(holds.insert(9, Hold { car: 4 }, ascending)) == 2

  batch = holds_of([(15, 5), (6, 6)])
  holds.insert_batch_with(batch, ascending, (edit _stored, take added) => desk.finish(added))
  expect desk.finished == [2, 6]
  expect holds.get(9, ascending)?.car == 4
  expect cars_of(holds.range(9, 15, ascending)) == [(9, 4), (12, 3)]

  expect desk.finish_all(holds.remove_batch([12, 20], ascending).into_entries()) == [(12, 3)]
  expect desk.finish_all(holds.change_keys(ascending, time => time / 10 * 10)) == [(0, 1)]
  expect cars_of(holds.entries) == [(0, 4), (10, 5)]
  expect desk.finish_all(holds.remove_from(10, ascending).into_entries()) == [(10, 5)]
  expect desk.finish_all(holds.into_entries()) == [(0, 4)]
  expect desk.finished == [2, 6, 3, 1, 5, 4]
}

test "holds are taken out, given new keys and put back" {
  var holds = Holds.new(), desk = Desk {}
  add_new(edit holds, holds_of([(6, 1), (9, 2), (12, 3)]))

  var taken = holds.remove_before(12, ascending)
  expect desk.finish_all(taken.change_keys(ascending, time => 24 - time)) == []
  add_new(edit holds, taken.into_entries())
  expect desk.finish_all(holds.into_entries()) == [(12, 3), (15, 2), (18, 1)]
}

fn add_new(edit holds: Holds, take batch: List<Entry<Int, Hold>>) {
  holds.insert_batch_with(batch, ascending, (edit _stored, take _added) => {
    panic("no key is repeated")
  })
}

// A map of holds beside one of their cars' numbers, which the other tests compare with the model.
type Twins { holds: Holds, cars: FlatMap<Int, Int>, desk: Desk = Desk {}, issued: Int = 0 }

// There's one for each call that changes a map without dropping a value.
type Step =
  | insert
  | insert_with
  | insert_batch_with
  | assign
  | remove
  | remove_range
  | remove_range_inclusive
  | remove_before
  | remove_from
  | remove_batch
  | remove_where
  | change_keys

fn Twins.next_car(edit self) -> Int {
  @issued += 1
  @issued - 1
}

fn Twins.add_batch(edit self, keys: [Int]) {
  batch = keys.map(key => (key, @next_car()))
  @cars.insert_batch(batch.map(((key, value)) => Entry { key, value }), ascending)
  @holds.insert_batch_with(holds_of(batch), ascending, (edit stored, take added) => {
    @desk.finish(replace(edit stored, added))
  })
}

fn Twins.expect_taken(edit self, take holds: Holds, cars: FlatMap<Int, Int>) {
  expect @desk.finish_all(holds.into_entries()) == pairs(cars.entries)
}

fn Twins.apply(edit self, step: Step, a: Int, b: Int, keys: [Int]) {
  match step {
    :insert => {
      car = @next_car()
      expect @desk.finish_any(@holds.insert(a, Hold { car }, ascending))
        == @cars.insert(a, car, ascending)
    }
    :insert_with => {
      car = @next_car()
      @cars.insert_with(a, car, ascending, (edit _stored, take _added) => {})
      @holds.insert_with(a, Hold { car }, ascending, (edit _stored, take added) => {
        @desk.finish(added)
      })
    }
    :insert_batch_with => @add_batch(keys)
    :assign => if @holds.has(a, ascending) {
      car = @next_car()
      @cars.insert(a, car, ascending)
      edit stored = @holds.get(a, ascending) else panic("it has the key")
      @desk.finish(replace(edit stored, Hold { car }))
    }
    :remove => expect @desk.finish_any(@holds.remove(a, ascending)) == @cars.remove(a, ascending)
    :remove_range =>
      @expect_taken(@holds.remove_range(a, b, ascending), @cars.remove_range(a, b, ascending))
    :remove_range_inclusive => @expect_taken(
      @holds.remove_range_inclusive(a, b, ascending),
      @cars.remove_range_inclusive(a, b, ascending),
    )
    :remove_before =>
      @expect_taken(@holds.remove_before(a, ascending), @cars.remove_before(a, ascending))
    :remove_from => @expect_taken(@holds.remove_from(a, ascending), @cars.remove_from(a, ascending))
    :remove_batch =>
      @expect_taken(@holds.remove_batch(keys, ascending), @cars.remove_batch(keys, ascending))
    :remove_where => @expect_taken(
      @holds.remove_where((_, hold) => hold.car % (a + 1) == 0),
      @cars.remove_where((_, car) => car % (a + 1) == 0),
    )
    :change_keys => {
      left_over = @holds.change_keys(ascending, key => (key + a) % (b + 1))
      expect @desk.finish_all(left_over)
        == pairs(@cars.change_keys(ascending, key => (key + a) % (b + 1)))
    }
  }
}

fn Twins.expect_same_lookups(self, a: Int, b: Int, set: FlatSet<Int>) {
  expect cars_of(@holds.entries) == pairs(@cars.entries)
  expect @holds.size() == @cars.size() and @holds.is_empty() == @cars.is_empty()
  expect @holds.get(a, ascending)?.car == @cars.get(a, ascending)
  expect @holds.find(a, ascending) == @cars.find(a, ascending)
  expect @holds.lower_bound(a, ascending) == @cars.lower_bound(a, ascending)
  expect @holds.upper_bound(a, ascending) == @cars.upper_bound(a, ascending)
  expect cars_of(@holds.range(a, b, ascending)) == pairs(@cars.range(a, b, ascending))
  expect cars_of(@holds.range_inclusive(a, b, ascending))
    == pairs(@cars.range_inclusive(a, b, ascending))

  // These only read the holds.
  expect @holds.intersection(@holds, ascending, (mine, _) => mine.car) == @cars
  expect @holds.map_common(@holds, ascending, (_, theirs) => (theirs.key, theirs.value.car))
    == pairs(@cars.entries)
  expect @holds.map_common_with_set(set, ascending, (entry, key) => (key, entry.value.car))
    == pairs(@cars.restricted_to(set, ascending).entries)
}

test "holds act as any other values do, and each is finished exactly once" (
  seed: u64,
  steps: List<Step>,
) {
  var rng = random.new(seed), twins = Twins { holds: Holds.new(), cars: FlatMap.new() }
  limit = 1 << rng.below(10)
  twins.add_batch(List.filled_by(rng.below(limit), _ => rng.below(limit)))
  for step in steps {
    keys = List.filled_by(rng.below(1 << rng.below(8)), _ => rng.below(limit))
    twins.apply(step, rng.below(limit), rng.below(limit), keys)
    twins.expect_same_lookups(rng.below(limit), rng.below(limit), FlatSet.of(keys, ascending))
  }

  _ = twins.desk.finish_all((take twins.holds).into_entries())
  expect twins.desk.finished.sorted() == List.filled_by(twins.issued, car => car)
}

test "an intersection can make holds" {
  cars = FlatMap.of([6, 9].map(key => Entry { key, value: 10 * key }), ascending)
  set = FlatSet<Int>.of([9, 12], ascending)
  var desk = Desk {}
  holds = cars.intersection(cars, ascending, (car, _) => Hold { car })
  expect desk.finish_all(holds.into_entries()) == [(6, 60), (9, 90)]

  for hold in take cars.map_common_with_set(set, ascending, (entry, _) => Hold {
    car: entry.value,
  }) {
    desk.finish(hold)
  }

  for hold in take set.map_common(set, ascending, (car, _) => Hold { car }) { desk.finish(hold) }
  expect desk.finished == [60, 90, 90, 9, 12]
}
