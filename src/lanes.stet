// The lanes of a vector, each of which works on an item of its own.

pub const lane_count = 32

// A set of lanes, with a bit for each.
pub type Lanes = u32

pub inline fn first_lanes(count: Size) -> Lanes {
  claim every lane in 0..lane_count { has_lane(result, lane) == (lane < count) }

  u32((1 << count) - 1)
}

pub inline fn lanes_where(is_wanted: fn(Int) -> Bool) -> Lanes {
  claim every lane in 0..lane_count { has_lane(result, lane) == is_wanted(lane) }

  var lanes: Lanes = 0
  for lane in 0..lane_count {
    invariant every other in 0..lane_count {
      has_lane(lanes, other) == (other < lane and is_wanted(other))
    }

    lanes = with_lane_if(lanes, lane, is_wanted(lane))
  }

  lanes
}

pub inline fn with_lane_if(lanes: Lanes, lane: Int, is_added: Bool) -> Lanes {
  claim every other in 0..lane_count {
    has_lane(result, other) == (has_lane(lanes, other) or (is_added and other == lane))
  }

  lanes | if is_added { u32(1) << lane } else { 0 }
}

pub inline fn in_both(a: Lanes, b: Lanes) -> Lanes {
  claim every lane in 0..lane_count {
    has_lane(result, lane) == (has_lane(a, lane) and has_lane(b, lane))
  }

  a & b
}

pub inline fn in_either(a: Lanes, b: Lanes) -> Lanes {
  claim every lane in 0..lane_count {
    has_lane(result, lane) == (has_lane(a, lane) or has_lane(b, lane))
  }

  a | b
}

pub inline fn without_lane(lanes: Lanes, lane: Int) -> Lanes {
  claim every other in 0..lane_count {
    has_lane(result, other) == (has_lane(lanes, other) and other != lane)
  }

  lanes & ~(u32(1) << lane)
}

pub spec fn has_lane(lanes: Lanes, lane: Int) -> Bool {
  opaque

  claim if result { lanes != 0 and 0 <= lane < lane_count }

  has_bit32(lanes, lane)
}

pub inline fn first_lane(lanes: Lanes) -> Int {
  claim if lanes == 0 { result == lane_count } else { has_lane(lanes, result) }

  lanes.trailing_zeros()
}

pub inline fn without_first(lanes: Lanes) -> Lanes {
  claim result < lanes
  claim every lane in 0..lane_count {
    has_lane(result, lane) == (has_lane(lanes, lane) and lane != first_lane(lanes))
  }

  lanes & (lanes - 1)
}

pub inline fn is_in(lanes: Lanes, lane: Int) -> Bool {
  claim result == has_lane(lanes, lane)

  (lanes >> lane) & 1 != 0
}

pub inline fn in_first_only(a: Lanes, b: Lanes) -> Lanes {
  claim every lane in 0..lane_count {
    has_lane(result, lane) == (has_lane(a, lane) and not has_lane(b, lane))
  }

  a & ~b
}
