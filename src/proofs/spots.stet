// What the tricks on packed spots mean for their coordinates.

part of spots

const field_limit = 1 << (field_bits - 1)

pub proof fn packing_keeps_fields(x: Int, y: Int, z: Int) {
  require 0 <= x < field_limit, 0 <= y < field_limit, 0 <= z < field_limit

  spec spot = packed(x, y, z)
  claim is_spot(spot)
    and field_of(spot, 0) == x
    and field_of(spot, 1) == y
    and field_of(spot, 2) == z
  claim spot == x + (y << field_bits) + (z << (2 * field_bits))
}

pub proof fn spot_is_its_fields(spot: Spot) {
  require is_spot(spot)
  claim spot == packed(field_of(spot, 0), field_of(spot, 1), field_of(spot, 2))
}

// A place that's outside the window is noticed too, though it borrows from the next field.
pub proof fn region_has_its_cuboid(region: Region, x: Int, y: Int, z: Int) {
  require region.is_valid()
  require -field_limit <= x <= field_limit,
    -field_limit <= y <= field_limit,
    -field_limit <= z <= field_limit
  claim region.has(packed(x, y, z))
    == (field_of(region.low, 0) <= x <= field_of(region.high, 0)
      and field_of(region.low, 1) <= y <= field_of(region.high, 1)
      and field_of(region.low, 2) <= z <= field_of(region.high, 2)) by bits
}

pub proof fn region_has_its_slots(region: Region, corner: Spot, level: LowLevel, slot: Slot) {
  require region.is_valid(), is_spot(corner), corner == corner_of(corner, level)

  spec width = if level == 0 { 1 } else { 4 }
  claim has_bit(region.slots(corner, level), slot)
    == (is_level_with(region, corner, width, slot, 0)
      and is_level_with(region, corner, width, slot, 1)
      and is_level_with(region, corner, width, slot, 2))

  spec far = corner | (((u64(4) << (2 * level)) - 1) * every_field)
  spec is_apart = (((far -% region.low) | (region.high -% corner)) & borrows) != 0
  prove is_spot(far)
    and (every axis in 0..3 {
      field_of(far, axis) == field_of(corner, axis) + 4 * width - 1
    })
    and is_apart == any axis in 0..3 {
      field_of(far, axis) < field_of(region.low, axis)
        or field_of(region.high, axis) < field_of(corner, axis)
    } by bits

  spec (first, last) =
    (slot_at(excess(region.low, corner), level), slot_at(excess(far, region.high), level) ^ 63)
  if not is_apart {
    prove every axis in 0..3 { digit_of(last, axis) == 3 - digit_of(last ^ 63, axis) } by bits
    prove every axis in 0..3 {
      width * digit_of(first, axis)
        <= max(field_of(region.low, axis) - field_of(corner, axis), 0)
        < width * (digit_of(first, axis) + 1)
    }

    prove every axis in 0..3 {
      width * (3 - digit_of(last, axis))
        <= max(field_of(far, axis) - field_of(region.high, axis), 0)
        < width * (4 - digit_of(last, axis))
    }

    prove every axis in 0..3 {
      is_level_with(region, corner, width, slot, axis)
        == (digit_of(first, axis) <= digit_of(slot, axis) <= digit_of(last, axis))
    }
  }
}

pub spec fn is_level_with(
  region: Region,
  corner: Spot,
  width: Int,
  slot: Slot,
  axis: Axis,
) -> Bool {
  low = field_of(corner, axis) + width * digit_of(slot, axis)
  field_of(region.low, axis) < low + width and low <= field_of(region.high, axis)
}
