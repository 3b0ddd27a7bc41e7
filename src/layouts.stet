// Where pieces go on a sheet. Each piece is cut from the corner of a free rectangle, by two cuts
// that go right across what's left of it, so a guillotine can always take the sheet apart.
import json { Json }
import ./lengths { Dimensions, Length }

// `margin` is left blank on all four sides, and `gap` between any two pieces.
pub data Sheet { size: Dimensions, margin: Length, gap: Length }

pub Sheet is Json

// Distances are from the sheet's top left corner.
pub data Rectangle { left: Int, top: Int, right: Int, bottom: Int }

// `job` is a position in the list of demands that the layout was made for.
pub data Piece { job: Size, place: Rectangle }

pub data Demand { size: Dimensions, pieces: Size }

spec fn are_apart(a: Rectangle, b: Rectangle, gap: Int) -> Bool {
  a.right + gap <= b.left
    or b.right + gap <= a.left
    or a.bottom + gap <= b.top
    or b.bottom + gap <= a.top
}

spec fn is_within_margins(place: Rectangle, sheet: Sheet) -> Bool {
  sheet.margin <= place.left < place.right <= sheet.size.width - sheet.margin
    and sheet.margin <= place.top < place.bottom <= sheet.size.height - sheet.margin
}

// A piece may be turned by a quarter.
pub spec fn has_size(place: Rectangle, size: Dimensions) -> Bool {
  width = place.right - place.left
  height = place.bottom - place.top
  (width == size.width and height == size.height) or (width == size.height and height == size.width)
}

// There's room for one piece inside the margins, one way up or the other.
pub spec fn fits_on(sheet: Sheet, size: Dimensions) -> Bool {
  width = sheet.size.width - 2 * sheet.margin
  height = sheet.size.height - 2 * sheet.margin
  (size.width <= width and size.height <= height) or (size.height <= width and size.width <= height)
}

pub type Layout {
  pub readonly sheet: Sheet,
  pub readonly pieces: List<Piece>,
  free: List<Rectangle>,
}
  // Pieces never overlap, and never run into the margin.
  claim every i, a in @pieces {
    every j, b in @pieces { i == j or are_apart(a.place, b.place, @sheet.gap) }
  }
  claim every piece in @pieces { is_within_margins(piece.place, @sheet) }
  // The same goes for the free rectangles, which is why a new piece is safe in any of them.
  claim every i, a in @free {
    every j, b in @free { i == j or are_apart(a, b, @sheet.gap) }
  }
  claim every room in @free { is_within_margins(room, @sheet) }
  claim every room in @free {
    every piece in @pieces { are_apart(room, piece.place, @sheet.gap) }
  }

// Whether the first cut beside a piece goes across its rectangle or down it.
type Direction = rows | columns

// The way up that's tried first. A piece that doesn't fit that way is turned.
type Orientation = landscape | portrait

fn Layout.blank(sheet: Sheet) -> Layout {
  whole = Rectangle {
    left: sheet.margin,
    top: sheet.margin,
    right: sheet.size.width - sheet.margin,
    bottom: sheet.size.height - sheet.margin,
  }

  Layout { sheet, pieces: [], free: if whole.is_empty() { [] } else { [whole] } }
}

pub fn Rectangle.width(self) -> Int { @right - @left }
pub fn Rectangle.height(self) -> Int { @bottom - @top }
fn Rectangle.is_empty(self) -> Bool { @right <= @left or @bottom <= @top }

fn Rectangle.has_room_for(self, size: Dimensions) -> Bool {
  size.width <= @width() and size.height <= @height()
}

// Returns the position of the smallest rectangle that has room for the piece, unturned.
fn best_room(free: [Rectangle], size: Dimensions) -> Size? {
  claim if result is some(at) { at < free.size and free[at].has_room_for(size) }
  claim if free is [room]
      and room.has_room_for(size)
      and room.width() * room.height() < Int.max_value() {
    result is not none
  }

  var best: Size? = none, least_area = Int.max_value()
  for at, room in free {
    if room.has_room_for(size) and room.width() * room.height() < least_area {
      best = at
      least_area = room.width() * room.height()
    }
  }

  best
}

// Returns false, and changes nothing, if there's no room for the piece this way up.
fn Layout.add(edit self, job: Size, size: Dimensions, direction: Direction) -> Bool {
  claim @sheet == old @sheet
  claim if not result { @pieces == old @pieces and @free == old @free }
  claim if (old @free) is [room] and room.has_room_for(size) { result }
  claim if result {
    @pieces.last() is some(piece)
      and @pieces == old @pieces + [piece]
      and piece.job == job
      and has_size(piece.place, size)
  }

  at = best_room(@free, size) else return false
  room = @free.swap_remove(at)
  place = Rectangle { ..room, right: room.left + size.width, bottom: room.top + size.height }
  var beside = Rectangle { ..room, left: place.right + @sheet.gap }
  var below = Rectangle { ..room, top: place.bottom + @sheet.gap }
  match direction {
    :rows => beside.bottom = place.bottom
    :columns => below.right = place.right
  }

  @pieces.push(Piece { job, place })
  if not beside.is_empty() { @free.push(beside) }
  if not below.is_empty() { @free.push(below) }
  true
}

pub fn Layout.count(self, job: Int) -> Int { @pieces.count(piece => piece.job == job) }

// Every piece has the size of its job, and every job has just the pieces that it asked for.
pub spec fn meets(layout: Layout, demands: [Demand]) -> Bool {
  (every piece in layout.pieces {
    piece.job < demands.size and has_size(piece.place, demands[piece.job].size)
  }) and every job, demand in demands { layout.count(job) == demand.pieces }
}

fn arrange_by(
  sheet: Sheet,
  demands: [Demand],
  direction: Direction,
  orientation: Orientation,
) -> Layout? {
  claim if result is some(layout) { layout.sheet == sheet and meets(layout, demands) }
  claim if demands is [only] and only.pieces == 1 and fits_on(sheet, only.size) {
    result is not none
  }

  var layout = Layout.blank(sheet)
  spec whole = layout.free
  for job, demand in demands {
    invariant every piece in layout.pieces {
      piece.job < job and has_size(piece.place, demands[piece.job].size)
    }

    is_turned = (demand.size.width >= demand.size.height) != (orientation is :landscape)
    size = if is_turned { demand.size.turned() } else { demand.size }
    for placed in 0..demand.pieces {
      invariant layout.sheet == sheet and layout.count(job) == placed

      invariant if job == 0 and placed == 0 { layout.free == whole }
      invariant every done in 0..job { layout.count(done) == demands[done].pieces }

      if not layout.add(job, size, direction) and not layout.add(job, size.turned(), direction) {
        return none
      }
    }
  }

  layout
}

// Lays out all the pieces, in the order given, so put the largest first. It tries only four ways,
// and may return none for pieces that a cleverer layout would fit.
pub fn arrange(sheet: Sheet, demands: [Demand]) -> Layout? {
  claim if result is some(layout) { layout.sheet == sheet and meets(layout, demands) }
  claim if demands is [only] and only.pieces == 1 and fits_on(sheet, only.size) {
    result is not none
  }

  for direction in Direction.all {
    for orientation in Orientation.all {
      if arrange_by(sheet, demands, direction, orientation) is some(layout) { return layout }
    }
  }

  none
}
