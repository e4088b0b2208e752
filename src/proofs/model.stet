part of model

proof fn far_stars_add_nothing(
  model: Model,
  top: Int,
  stars: [Star],
  first: Int,
  end: Int,
  near: [Imprint],
  sorted: [Imprint],
) {
  require 0 <= first <= end <= stars.size, near.size == end - first, is_permutation(sorted, near)
  require every star in stars[..first] { star.y < 16 * (top - model.stamps.radius) - 8 }
  require every star in stars[end..] { star.y >= 16 * (top + 8 + model.stamps.radius) - 8 }
  require every at, imprint in near {
    every x: Int {
      every row in 0..area_side {
        model.stamps.imprint_light(imprint, x, row)
          == model.stamps.star_light(stars[first + at], x, top + row)
      }
    }
  }

  claim model.has_light(sorted, top, stars)

  stamps = model.stamps
  prove every x: Int {
    every row in 0..area_side {
      sorted.sum(imprint => stamps.imprint_light(imprint, x, row))
        == stars.sum(star => stamps.star_light(star, x, top + row))
    }
  } by {
    prove stars[..first].sum(star => stamps.star_light(star, x, top + row)) == 0
    prove near.sum(imprint => stamps.imprint_light(imprint, x, row))
      == stars[first..end].sum(star => stamps.star_light(star, x, top + row))
  }
}

proof fn only_reaching_stars_count(model: Model, top: Int, stars: [Star], x: Int, row: Int) {
  require 0 <= row < area_side
  claim stars.sum(star => model.stamps.star_light(star, x, top + row))
    == reaching(model, top, stars).sum(star => model.stamps.star_light(star, x, top + row))
}
