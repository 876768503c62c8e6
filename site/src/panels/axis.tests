expect Axis([3, 37], 4, (0.0, 1.0)).marks() == [0, 10, 20, 30, 40]
expect Axis([-6, -1], 4, (0.0, 1.0)).marks() == [-6, -4, -2, 0]
expect Axis([0], 4, (0.0, 1.0)).marks() == [0, 1]
expect Axis([20], 4, (110.0, 10.0)).at(5) == 85.0

test "every value is inside the span, and can be read back" (numbers: List<i16>) {
  values = numbers.map(number => Int(number))
  axis = Axis(values, 4, (110.0, 10.0))
  for value in values {
    expect 10.0 <= axis.at(value) <= 110.0
    expect axis.nearest(axis.at(value)) == value
  }
}
