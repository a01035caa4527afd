// Maps a range of values onto a range of pixels, with round numbers to label.

pub data Axis { low: Int, high: Int, step: Int, from_pixel: F64, to_pixel: F64 }
  where low < high and step > 0

// The axis reaches out to a round number on each side of the values, and spans at least `least`.
pub fn Axis.new(values: [Int], least: Int, from_pixel: F64, to_pixel: F64) -> Axis {
  low = values.min() else 0
  high = max(values.max() else 0, low + least)
  step = round_step((high - low).ceil_div(6))
  Axis {
    low: low.floor_div(step) * step,
    high: high.ceil_div(step) * step,
    step,
    from_pixel,
    to_pixel,
  }
}

// The first of 1, 2, 5, 10, 20 and so on that's large enough.
fn round_step(least: Int) -> Int {
  var power = 1
  loop {
    for digit in [1, 2, 5] {
      if digit * power >= least { return digit * power }
    }

    power *= 10
  }
}

pub fn Axis.pixel(self, value: Int) -> F64 {
  (@from_pixel + F64(value - @low) / F64(@high - @low) * (@to_pixel - @from_pixel)).round_to(1)
}

pub fn Axis.ticks(self) -> List<Int> {
  List.filled_by((@high - @low) / @step + 1, i => @low + i * @step)
}
