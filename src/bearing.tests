import ./grid { Grid }

const square = Spacing.square(1)

test "the four points of the compass follow a row or a column exactly, however thin the cells" {
  (short, long) = each((1, 1000), (1_000_000, 1_000_000_000))
  spacing = Spacing { east_west: each(short, long), north_south: each(short, long) }
  north = each(0.0, -360.0, 360.0)
  expect ray_toward(north, spacing) == Ray { east: 0, south: -1_000_000 }
  expect ray_toward(north + 90.0, spacing) == Ray { east: 1_000_000, south: 0 }
  expect ray_toward(north + 180.0, spacing) == Ray { east: 0, south: 1_000_000 }
  expect ray_toward(north + 270.0, spacing) == Ray { east: -1_000_000, south: 0 }
}

test "the bearing of a ray leads back to that ray" (side: Offset, wider: u16, deeper: u16) {
  spacing = Spacing { east_west: 1 + Int(wider), north_south: 1 + Int(deeper) }
  if not spacing.is_valid() { return }
  for end in [-max_side, max_side] {
    for ray in [Ray { east: end, south: side }, Ray { east: side, south: end }] {
      angle = F64(ray.east * spacing.east_west).atan2(F64(-ray.south * spacing.north_south))
      expect ray_toward(angle.to_degrees(), spacing) == ray
    }
  }
}

test "on any grid, a ray runs within 0.06 degrees of its bearing" (share_of_turn: u32) {
  sides = [1, 7, 1000, 7000, 10_000, 1_000_000, 1_000_000_000]
  bearing = 360.0 * F64(share_of_turn) / F64(1 << 32)
  for east_west in sides {
    for north_south in sides {
      grid = Grid.new(1, [0], Spacing { east_west, north_south }) catch _ { continue }
      ray = ray_toward(bearing, grid.spacing)
      followed = F64(ray.east * east_west).atan2(F64(-ray.south * north_south)).to_degrees()
      expect ((followed - bearing + 540.0) % 360.0).is_near(180.0, 0.06)
    }
  }
}

// The remainders were worked out in whole numbers.
test "whole turns make no difference, however many there are" {
  (bearing, remainder) = each((1e15, 280.0), (1e22, 280.0), (F64.max_value(), 128.0))
  expect ray_toward(bearing, square) == ray_toward(remainder, square)
  expect ray_toward(-bearing, square) == ray_toward(360.0 - remainder, square)
}

test "every finite bearing has a heading of length 1" (bits: u64) {
  bearing = F64.from_bits(bits)
  if not bearing.is_finite() { return }
  heading = heading_of(bearing)
  expect heading.east.hypot(heading.south).is_near(1.0, 1e-15)
}

test "an exact bearing is followed exactly on the thinnest cells, a turn either way" (
  side: Offset,
) {
  (east_west, north_south) = each((1, 250), (250, 1), (1, 1000), (1000, 1))
  for end in [-max_side, max_side] {
    for ray in [Ray { east: end, south: side }, Ray { east: side, south: end }] {
      bearing = F64(ray.east * east_west).atan2(F64(-ray.south * north_south)).to_degrees()
      for turn in [-360.0, 0.0, 360.0] {
        expect ray_toward(bearing + turn, Spacing { east_west, north_south }) == ray
      }
    }
  }
}
