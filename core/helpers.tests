import ./polygon { Point }
import ./sheet { Sheet }

// 3 4 5
// 0 1 2
pub fn two_squares() -> Sheet {
  var sheet = Sheet.new()
  for i in 0..6 { _ = sheet.add_corner(Point { x: F64(i % 3), y: F64(i / 3) }) }
  sheet.place(0, [0, 1, 4, 3])
  sheet.place(1, [1, 2, 5, 4])
  sheet
}
