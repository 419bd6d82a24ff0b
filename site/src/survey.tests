import shading { srgb }
import ./paints { Pigment }
import ./picture { Dab, Habit, Layer }
import ./swatches { Patches, aged, lean, medium, middle_cell, patchy, rich, swatch, wash }

// A reading is rounded to one of 256 steps, from 0.0 to 1.0.
fn is_packed_from(reading: F32, exact: F64) -> Bool {
  (F64(reading) - min(exact, 1.0)).abs() < 0.0021
}

fn expect_gaps_at_open_joints(painting: Painting, lens: Lens) {
  for cell, packed in Survey.of(painting, lens).gaps {
    expect is_packed_from(Rgba.from_bytes(packed).a, painting.wear[cell].looseness)
    for axis in Axis.all {
      width = gap_width(packed, axis)
      expect (width > 0) == (painting.film.joint(cell, axis) == :open)
      if width == 0 { continue }

      // Even a crack that's pressed shut is a hairline.
      millimeters = max(F64(painting.film.gap(cell, axis)) / 1e6, 0.0004)
      expect is_packed_from(width.sqrt(), millimeters.sqrt())
    }
  }
}

test "a side has a width just if its joint is open, and that's the film's gap" {
  painting = aged(swatch([rich, lean]), 1.0)
  expect Axis.all.all(axis => painting.film.cracks.count(crack => crack.seam.axis == axis) > 20)
  for lens in Lens.all { expect_gaps_at_open_joints(painting, lens) }
}

test "that's so at every age, in patchy paint" (layers: [Patches; 3]) {
  set_time_limit(4m)
  var painting = patchy(layers)
  for years in [0.0, 0.1, 1.0, 30.0, 300.0] {
    painting = aged(painting, years)
    expect_gaps_at_open_joints(painting, :lamp)
  }
}

fn conditions(painting: Painting, lens: Lens) -> List<Rgba> {
  Survey.of(painting, lens).conditions.map(packed => Rgba.from_bytes(packed))
}

test "every lens gives each cell its own yellowing and wrinkles" (lens: Lens) {
  spot = Layer { habit: rich, dabs: [Dab { ..wash, radius: 5 }] }
  painting = aged(Painting.new(swatches.swatch_cells, [spot]), 1.0)
  expect painting.wear.any(cell => cell.wrinkles > 0.5 and cell.yellowing < 0.4)
  for cell, seen in conditions(painting, lens) {
    expect is_packed_from(seen.r, painting.wear[cell].yellowing)
    expect is_packed_from(seen.g, painting.wear[cell].wrinkles)
  }
}

test "the oil lens counts every level, and says how much of the oil is wet" {
  // There are 19 microns of oil in each of these layers, and 28 in this one.
  (twin, thick) = (Habit { ..medium, wait: :no_time }, Habit { oil: 40, thickness: 70 })
  fresh = conditions(swatch([twin, twin, thick]), :oil)
  expect is_packed_from(fresh[middle_cell].b, (66.0 / 70.0).tanh().sqrt())
  expect fresh[middle_cell].a == 1 and (fresh[0].b, fresh[0].a) == (0, 0)

  // The first layer is hard by now, so only the second is wet.
  half_dry = swatch([Habit { ..medium, wait: :two_years }, medium])
  pools = [0, 1, 2].map(level => half_dry.strata.pool(level, middle_cell))
  wetness = F64(pools.sum(pool => pool.wet)) / F64(pools.sum(pool => pool.total()))
  expect 0.5 < wetness < 0.6 and is_packed_from(conditions(half_dry, :oil)[middle_cell].a, wetness)
}

test "the strain lens shows the most loaded of a cell's six sides" {
  painting = aged(swatch([rich, lean]), 0.1)
  film = painting.film
  expect not film.cracks.is_empty()

  // Each side counts for the cells at both of its ends.
  var loads = List.filled(film.paint.size, 0.0)
  for cell in 0..loads.size {
    for axis in Axis.all {
      if film.joint(cell, axis) != :whole { continue }
      side = F64(film.strain(cell, axis)) / F64(film.strength(cell, axis))
      for end in [cell, cell + film.lattice.stride(axis)] { loads[end] = max(loads[end], side) }
    }
  }

  expect loads.count(side => 0.2 < side < 0.9) > 50
  for cell, seen in conditions(painting, :strain) { expect is_packed_from(seen.b, loads[cell]) }
}

fn coat_of(pigment: Pigment) -> Layer {
  Layer { habit: lean, dabs: [Dab { ..wash, mixture: pigment.pure() }] }
}

fn undercoat_of(layers: [Layer]) -> u32 {
  undercoats(Painting.new(swatches.swatch_cells, layers))[middle_cell]
}

test "a crack lays bare the second coat down, or else the canvas" {
  (red, blue, white) = (coat_of(:vermilion), coat_of(:ultramarine), coat_of(:lead_white))
  skipped = Layer { habit: lean }
  [vermilion, ultramarine, ground] =
    [0xd93a1c, 0x1f3f9e, 0xe6dcc6].map(hex => srgb(u32(hex)).opaque().to_packed()) else never
  expect undercoat_of([red, blue, white]) == ultramarine
  expect undercoat_of([red, skipped, white]) == vermilion
  expect undercoat_of([skipped, blue, skipped]) == ground
}
