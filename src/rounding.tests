fn part(due: Due, owed: Int = 0) -> Part { Part { due, owed } }

test "spare liters go to those owed most, and to the first in a tie" {
  expect split(10, [part(10), part(10), part(10)], 3) == [4, 3, 3]
  expect split(10, [part(10, -5), part(10, 1), part(10, 2)], 3) == [3, 3, 4]
  expect split(11, [part(11, -5), part(11, -7), part(11, -6)], 3) == [4, 3, 4]
}

test "a share that's a whole number is never rounded up, however much it's owed" {
  expect split(3, [part(0, 99), part(4, 99), part(1), part(1)], 2) == [0, 2, 1, 0]
}

test "a junction that was itself rounded either way" {
  expect split(0, [part(1), part(1, 1)], 3) == [0, 0]
  expect split(1, [part(1), part(1, 1)], 3) == [0, 1]
  expect split(0, [], 3).is_empty()
}

test "next in line is the first that rounding down leaves out" {
  expect next_in_line([part(2, 5), part(3, 99), part(2, 7)], 3) == 5
  expect next_in_line([part(1, 5), part(1, 7)], 3) == 7
  expect next_in_line([part(1, 5), part(2, 7)], 3) is none
}
