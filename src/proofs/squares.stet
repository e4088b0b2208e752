part of squares

// One pixel's excess. Row -1 is the last of the shelf above.
pub spec fn View.at(self, x: Int, row: Int) -> Int {
  if row >= 0 { @here.at(x, row) } else if @above is some(above) { above.at(x, row + 8) } else { 0 }
}

// Whether it's of the shelf at `top`, which is a search's first or comes just after `previous`.
pub spec fn View.is_next(self, previous: View?, top: Int, background: Background) -> Bool {
  @top == top
    and 0 <= top < 1 << 32
    and top % 8 == 0
    and identical(@background, background)
    and if previous is some(last) {
      last.top == top - 8 and @above == last.here and identical(last.background, background)
    } else {
      @above is none
    }
}

// Whether every square of this size that stands out, and starts left of column `end`, is protected.
pub spec fn View.is_protected_to(self, end: Int, side: Int, found: Areas) -> Bool {
  every row in -8..8 {
    every x in 0..end {
      if @stands_out(x, row, side) { found.protects(x, @top + row, side) }
    }
  }
}

pub spec fn View.is_protected(self, found: Areas) -> Bool {
  every side in 1..=16 { @is_protected_to(@here.width, side, found) }
}

pub proof fn within_a_threshold(view: View, x: Int, row: Int, side: Int, limit: Int) {
  require 0 <= limit < 1 << 32
  claim if view.stands_out(x, row, side) { view.has_square(x, row, side) }
  claim if is_threshold(limit, view.background, side, x / 64, (view.top + row) / 64)
      and view.stands_out(x, row, side) {
    view.sum(x, row, side).abs() > limit
  }
}

pub proof fn the_sum_of_a_pair(view: View, x: Int, row: Int) {
  require row >= -1
  claim view.sum(x, row, 2)
    == view.at(x, row) + view.at(x + 1, row) + view.at(x, row + 1) + view.at(x + 1, row + 1)
}

pub spec fn are_searched(views: [View], found: Areas, first: Int, background: Background) -> Bool {
  opaque

  are_in_turn(views) and (views.size == 0 or views[0].top == first) and every view in views {
    identical(view.background, background) and view.is_protected(found)
  }
}

pub proof fn one_more_view(
  views: [View],
  view: View,
  found: Areas,
  earlier: Areas,
  first: Int,
  background: Background,
) {
  require are_searched(views, earlier, first, background),
    found.keeps(earlier),
    view.is_protected(found)
  require view.is_next(views.last(), first + 8 * views.size, background)
  claim are_searched(views + [view], found, first, background)

  prove every seen in views { seen.is_protected(found) } by { prove seen.is_protected(earlier) }
}

pub proof fn settling(views: [View], found: Areas, index: Int, top: Int) {
  require reach_around(views, top), every view in views { view.is_protected(found) }
  require 0 <= index < found.shelves.size, top == found.top + 8 * index
  claim is_fine_where_needed(found.shelves[index], top, views)

  prove every at in 0..views.size { views[at].is_heeded(found.shelves[index], top) } by {
    heeding(views[at], found, index, top)
  }
}

proof fn heeding(view: View, found: Areas, index: Int, top: Int) {
  require view.is_protected(found), 0 <= index < found.shelves.size, top == found.top + 8 * index
  require view.top >= 8 or (view.top >= 0 and view.above is none)
  claim view.is_heeded(found.shelves[index], top)

  prove every side in 1..=16 {
    every row in -8..8 {
      every x in 0..view.here.width {
        every across, is_fine in found.shelves[index] {
          if view.stands_out(x, row, side)
              and is_beside(8 * across, x, side)
              and is_beside(top, view.top + row, side) {
            is_fine
          }
        }
      }
    }
  } by {
    spec y = view.top + row
    prove view.has_square(x, row, side) and found.protects(x, y, side)
    prove found.surrounds(
      min(max(across, x / 8), (x + side - 1) / 8),
      min(max(top / 8, y / 8), (y + side - 1) / 8),
    )
  }
}
