fn sized(width: Int, height: Int) -> Dimensions {
  lengths.parse_dimensions("{width} x {height} mm") else panic("that's a size")
}

fn fits(sheet: Sheet, width: Int, height: Int, pieces: Size) -> Bool {
  arrange(sheet, [Demand { size: sized(width, height), pieces }]) is not none
}

fn sra3() -> Sheet { Sheet { size: sized(450, 320), margin: 10_000, gap: 6_000 } }

test "a piece may reach the margin, either way up, but not cross it" {
  expect fits(sra3(), 430, 300, 1) and fits(sra3(), 300, 430, 1)
  expect not fits(sra3(), 431, 300, 1) and not fits(sra3(), 301, 301, 1)
  expect not fits(Sheet { ..sra3(), margin: 160_000 }, 10, 10, 1)
}

test "there's a gap between pieces, but none after the last" {
  expect fits(sra3(), 212, 147, 4)
  expect not fits(sra3(), 213, 148, 4)
}

test "pieces are turned to use up the edge of the sheet" {
  // Four columns of five leave a strip that takes three more on their sides.
  expect fits(sra3(), 85, 55, 23)
}

type Millimeters = Int where 10 <= it <= 200
type Few = Int where 0 <= it <= 4

test "no two pieces share a point, and each job has its pieces" (
  wanted: List<(Millimeters, Millimeters, Few)>,
) {
  demands = wanted.first_items(5)
    .map(((width, height, pieces)) => { Demand { size: sized(width, height), pieces } })

  layout = arrange(Sheet { ..sra3(), gap: 0 }, demands) else return
  for job, demand in demands { expect layout.count(job) == demand.pieces }
  for i, a in layout.pieces {
    for b in layout.pieces[..i] {
      across = min(a.place.right, b.place.right) - max(a.place.left, b.place.left)
      down = min(a.place.bottom, b.place.bottom) - max(a.place.top, b.place.top)
      expect across <= 0 or down <= 0
    }
  }
}
