import ./checker
import ./modes { Mode }

test "a short group takes the fewest bits that hold it" {
  numeric = Mode {
    name: "numeric",
    width: 10,
    alphabet: "0123456789",
    group_size: 3,
    end_code: 1023,
  }

  table = checker.check([numeric])[0]
  expect [0, 1, 2, 3].map(size => group_width(table, Size(size))) == [0, 4, 7, 10]
}
