// One axis of a chart, which lays the numbers from `low` to `high` along a span of the drawing.
pub type Axis { low: Int, high: Int, stride: Int, span: (F64, F64) }

// The axis covers zero and all of the values, and ends on round numbers. It has about `divisions`
// spaces between its marks.
pub fn Axis.new(values: [Int], divisions: Int, span: (F64, F64)) -> Axis {
  lowest = min(0, values.min() else 0)
  highest = max(max(0, lowest + 1), values.max() else 0)
  stride = round_stride((highest - lowest).ceil_div(divisions))
  Axis {
    low: lowest.floor_div(stride) * stride,
    high: highest.ceil_div(stride) * stride,
    stride,
    span,
  }
}

// Returns the first of 1, 2, 5, 10, 20, 50 and so on that's large enough.
fn round_stride(least: Int) -> Int {
  var power = 1
  loop {
    for digit in [1, 2, 5] {
      if digit * power >= least { return digit * power }
    }

    power *= 10
  }
}

pub fn Axis.at(self, value: Int) -> F64 {
  @span.0 + (@span.1 - @span.0) * F64(value - @low) / F64(@high - @low)
}

pub fn Axis.nearest(self, position: F64) -> Int {
  share = (position - @span.0) / (@span.1 - @span.0)
  (F64(@low) + share * F64(@high - @low)).round().to_int_clamped(@low, @high)
}

pub fn Axis.marks(self) -> List<Int> {
  List.filled_by((@high - @low) / @stride + 1, i => @low + i * @stride)
}
