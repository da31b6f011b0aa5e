// The lanes of a vector, each of which works on an item of its own.

pub const lane_count = 32

// A set of lanes, with a bit for each.
pub type Lanes = u32

pub inline fn first_lanes(count: Size) -> Lanes {
  claim every lane in 0..lane_count { has_lane(result, lane) == (lane < count) }

  u32((1 << count) - 1)
}

pub inline fn lanes_where(is_wanted: fn(Int) -> Bool) -> Lanes {
  var lanes: Lanes = 0
  for lane in 0..lane_count {
    lanes |= if is_wanted(lane) { u32(1) << lane } else { 0 }
  }

  lanes
}

pub inline fn each_lane(lanes: Lanes, visit: fn(Int)) {
  var left = lanes
  while left != 0 {
    visit(left.trailing_zeros())
    left &= left - 1
  }
}

pub spec fn has_lane(lanes: Lanes, lane: Int) -> Bool { has_bit32(lanes, lane) }
