// Limits the memory that a map or a set still holds once a call has returned.
import flatsorted { FlatSet }
import tasks
import ./model { ascending }

test "a hundred sets of five keys fit in a megabyte, however often the keys were repeated" {
  keys = List.filled_by(10_000, i => i % 5)
  sizes = tasks.isolated(limits: tasks.Limits { memory: 1 << 20 }, () => {
    List.filled_by(100, _ => FlatSet.of(keys, ascending)).map(set => set.size())
  })

  expect sizes == List.filled(100, 5)
}
