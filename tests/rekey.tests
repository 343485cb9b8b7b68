// Changes of all the keys. map.tests and set.tests also compare them with the model.
import flatsorted { Entry, FlatMap, FlatSet }
import ./helpers { Ticket, ascending, by_number, descending, ignoring_case, new_log, shown }

test "a log's times move by 3, and back again" {
  var log = new_log(), asked = List<Int>()
  left_over = log.change_keys(ascending, time => {
    asked.push(time)
    time + 3
  })

  expect asked == [6, 9, 12, 15] and left_over.is_empty()
  expect shown(log.entries) == "9=a 12=b 15=c 18=d"
  expect log.get(9, ascending) == "a" and log.get(6, ascending) is none
  expect shown(log.range(12, 18, ascending)) == "12=b 15=c"

  expect log.change_keys(ascending, time => time - 3).is_empty()
  expect log == new_log()
}

test "each value goes along with its key when the order changes" {
  var log = new_log()
  expect log.change_keys(ascending, time => (time + 12) % 24).is_empty()
  expect shown(log.entries) == "0=c 3=d 18=a 21=b"
  expect log.get(18, ascending) == "a"

  expect log.change_keys(ascending, time => -time).is_empty()
  expect shown(log.entries) == "-21=b -18=a -3=d 0=c"
}

test "keys that become the same get the last value, and the other values are handed back" {
  var log = new_log()
  expect shown(log.change_keys(ascending, time => min(time, 9))) == "9=b 9=c"
  expect shown(log.entries) == "6=a 9=d"

  log = new_log()
  expect shown(log.change_keys(ascending, time => time % 2)) == "0=a 1=b"
  expect shown(log.entries) == "0=c 1=d"
}

test "a set's document numbers go up by a million" {
  var set = FlatSet<Int>.of([7, 19, 40], ascending)
  _ = set.change_keys(ascending, number => number + 1_000_000)
  expect set.keys == [1_000_007, 1_000_019, 1_000_040]
  expect set.intersection(FlatSet.of([19, 1_000_019], ascending), ascending).keys == [1_000_019]
}

test "the comparison decides which key is the first" {
  var set = FlatSet<Int>.of([40, 19, 7, 3], descending), asked = List<Int>()
  _ = set.change_keys(descending, key => {
    asked.push(key)
    2 * key
  })

  expect set.keys == [80, 38, 14, 6] and asked == [40, 19, 7, 3]
}

test "a new key takes the old one's place even if the two tie" {
  var set = FlatSet<Text>.of(["Fog", "rain", "Wind"], ignoring_case)
  _ = set.change_keys(ignoring_case, word => word.lower_ascii())
  expect set.keys == ["fog", "rain", "wind"]
}

test "an empty map and an empty set stay empty, and the function is never asked" {
  var map = FlatMap<Int, Text>.new(), set = FlatSet<Int>.new()
  expect map.change_keys(ascending, _ => panic("it was asked")).is_empty()
  expect set.change_keys(ascending, _ => panic("it was asked")).is_empty()
  expect map.is_empty() and set.is_empty()
}

test "a set's new keys are sorted, and of those that become the same the first stays" {
  var set = FlatSet<Text>.of(["1 wind", "2 FOG", "3 rain", "4 fog", "5 Fog"], ignoring_case)
  expect set.change_keys(ignoring_case, line => line[2..]) == ["fog", "Fog"]
  expect set.keys == ["FOG", "rain", "wind"]
}

data Record { number: Int, name: Text }

fn by_record_number(a: Record, b: Record) -> Bool { a.number < b.number }

fn records(pairs: [(Int, Str)]) -> List<Record> {
  pairs.map(((number, name)) => Record { number, name })
}

// test/refused.sh checks that this result can't be ignored.
test "a set hands back a record whose number has become another's" {
  var set = FlatSet.of(records([(10, "x"), (11, "y"), (25, "z")]), by_record_number)
  left_over =
    set.change_keys(by_record_number, record => { Record { ..record, number: record.number / 10 } })

  expect set.keys == records([(1, "x"), (2, "z")]) and left_over == records([(1, "y")])
}

unique type Note { text: Text }

fn shown_tickets(entries: [Entry<Ticket, Note>]) -> Text {
  entries.map(entry => "{entry.key.number}={entry.value.text}").join(" ")
}

fn earlier(ticket: Ticket) -> Ticket { Ticket { number: ticket.number - 3 } }

test "keys and values needn't be copyable" {
  entries = new_log().entries.map(entry => {
    Entry { key: Ticket { number: entry.key }, value: Note { text: entry.value } }
  })

  var log = FlatMap.of(entries, by_number), asked = List<Int>()
  left_over = log.change_keys(by_number, ticket => {
    asked.push(ticket.number)
    Ticket { number: ticket.number + 3 }
  })

  expect asked == [6, 9, 12, 15] and left_over.is_empty()
  expect shown_tickets(log.entries) == "9=a 12=b 15=c 18=d"
  expect log.get(Ticket { number: 9 }, by_number)?.text == "a"
  expect log.get(Ticket { number: 6 }, by_number) is none
  expect shown_tickets(log.range(Ticket { number: 12 }, Ticket { number: 18 }, by_number))
    == "12=b 15=c"

  expect log.change_keys(by_number, earlier).is_empty()
  expect shown_tickets(log.entries) == shown(new_log().entries)

  replaced = log.change_keys(by_number, ticket => Ticket { number: ticket.number % 2 })
  expect shown_tickets(replaced) == "0=a 1=b" and shown_tickets(log.entries) == "0=c 1=d"
}

test "a key that can't be copied can be edited and given back" {
  var set = FlatSet.of([Ticket { number: 6 }, Ticket { number: 9 }], by_number)
  repeats = set.change_keys(by_number, (take ticket) => {
    ticket.number += 3
    ticket
  })

  expect set.keys.map(ticket => ticket.number) == [9, 12] and repeats.is_empty()
}
