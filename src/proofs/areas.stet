part of areas

pub proof fn what_is_surrounded_stays_so(later: Areas, earlier: Areas, across: Int, down: Int) {
  about later.keeps(earlier), earlier.surrounds(across, down)
  claim if later.keeps(earlier) and earlier.surrounds(across, down) {
    later.surrounds(across, down)
  }
}

pub proof fn what_is_protected_stays_so(later: Areas, earlier: Areas, x: Int, y: Int, side: Int) {
  about later.keeps(earlier), earlier.protects(x, y, side)
  claim if later.keeps(earlier) and earlier.protects(x, y, side) { later.protects(x, y, side) }
}

pub proof fn keeping_carries_on(last: Areas, middle: Areas, first: Areas) {
  about last.keeps(middle), middle.keeps(first)
  claim if last.keeps(middle) and middle.keeps(first) { last.keeps(first) }
}
