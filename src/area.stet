// A protected area: a rectangle of columns, in the block model's own coordinates.
import ./deposit { Coordinate }

// Both ends are included.
pub data Range { first: Coordinate, last: Coordinate } where first <= last

pub data Area { xs: Range, ys: Range }

pub fn Area.covers(self, x: Int, y: Int) -> Bool {
  @xs.first <= x <= @xs.last and @ys.first <= y <= @ys.last
}

pub Area is Shown {
  fn text(self) -> Text { "{@xs.first}..{@xs.last},{@ys.first}..{@ys.last}" }
}

pub Area is FromText {
  misfit = "must be a range of x and one of y, such as 3..5,10..12"

  fn read(text: Str) -> Area? {
    (xs, ys) = text.cut(',')
    Area { xs: try read_range(xs), ys: try read_range(try ys) }
  }
}

fn read_range(text: Str) -> Range? {
  (start, end) = text.cut_text("..")
  first = try Coordinate.of(try start.to_int())
  last = try Coordinate.of(try (end else start).to_int())
  if first <= last { Range { first, last } } else { none }
}

test "an area is two ranges, each of which may be one number" {
  area = Area.read("-2..3,7") else panic("that's an area")
  expect "{area}" == "-2..3,7..7"
  expect area.covers(-2, 7) and area.covers(3, 7)
  expect not area.covers(-3, 7) and not area.covers(4, 7) and not area.covers(0, each(6, 8))
}

expect Area.read(each("", "3", "5..3,1", "1..,1", "1,2,3", "a,b", "1..9999999,1")) is none
