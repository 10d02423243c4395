// The directions of the last few frames, how long each had been held, and which frames were frozen.
// Frames count from 0.
import ./direction { Direction }

// Each sample says on which frame each axis last moved, so a charge can be longer than the trail.
// So can a freeze, since `frozen_since` is the frame after the last that wasn't frozen.
type Sample {
  direction: Direction,
  x_since: Size,
  y_since: Size,
  frozen_since: Int,
  frozen_before: Size,
}

pub type Trail {
  // The oldest frame that's remembered, and the frame that will be recorded next.
  pub readonly start: Size,
  pub readonly end: Size,
  samples: Deque<Sample>,
  frozen_total: Size,

  // Every frame's direction since frame 0, and whether it was frozen. Only claims read these, so
  // they're never stored.
  pub readonly all: ProofOnly<List<Direction>>,
  pub readonly frozen: ProofOnly<List<Bool>>,
} where start + samples.size == end
  claim @all.size == @end and (@end == 0 or @start < @end)
  claim every frame in @start..@end { is_accurate(@samples[frame - @start], frame, @all) }
  claim @frozen.size == @end and @frozen_total == count_frozen(@frozen, @end)
  claim every frame in @start..@end {
    @samples[frame - @start].frozen_before == count_frozen(@frozen, frame)
  }
  claim every frame in @start..@end {
    is_frozen_since(@frozen, @samples[frame - @start].frozen_since, frame)
  }

pub fn Trail.new() -> Trail {
  claim result.end == 0

  Trail {
    start: 0,
    end: 0,
    samples: Deque(),
    frozen_total: 0,
    all: proof_only([]),
    frozen: proof_only([]),
  }
}

pub fn Trail.record(edit self, direction: Direction, is_frozen: Bool = false) {
  claim @all == old @all + [direction] and @frozen == old @frozen + [is_frozen]
  claim @start == old @start and @end == old @end + 1
  claim every frame in 0..@end {
    count_frozen(@frozen, frame) == count_frozen(old @frozen, frame)
  }

  var sample = Sample {
    direction,
    x_since: @end,
    y_since: @end,
    frozen_since: @end,
    frozen_before: @frozen_total,
  }

  if @samples.last() is some(before) {
    if before.direction.x == direction.x { sample.x_since = before.x_since }
    if before.direction.y == direction.y { sample.y_since = before.y_since }
    sample.frozen_since = before.frozen_since
  }

  if not is_frozen { sample.frozen_since = @end + 1 }
  @samples.push_back(sample)
  @end = Size.of(@end + 1) else out_of_frames()
  if is_frozen { @frozen_total += 1 }
  @all = proof_only(@all + [direction])
  @frozen = proof_only(@frozen + [is_frozen])
}

pub fn out_of_frames() -> never { panic("a game can't last for more than 2^56 frames") }

// The newest frame has to stay, since the next one continues its charges.
pub fn Trail.forget_before(edit self, frame: Int) {
  require frame < @end
  claim @all == old @all and @frozen == old @frozen and @end == old @end
  claim @start == max(old @start, frame)

  while @start < frame {
    @samples.pop_front()
    @start += 1
  }
}

pub fn Trail.direction(self, frame: Int) -> Direction {
  require @start <= frame < @end
  claim result == @all[frame]

  @samples[frame - @start].direction
}

// The frame on which the stick arrived at the direction that it had on this one.
pub fn Trail.arrival(self, frame: Int) -> Size {
  require @start <= frame < @end
  claim result == arrival_at(@all, frame)

  sample = @samples[frame - @start]
  max(sample.x_since, sample.y_since)
}

// For how many frames in a row, up to and including this one, the stick had included a direction.
pub fn Trail.charge(self, toward: Direction, frame: Int) -> Int {
  require @start <= frame < @end
  claim result >= 0 and was_held(@all, toward, result, frame)
  claim not was_held(@all, toward, result + 1, frame)

  sample = @samples[frame - @start]
  if not sample.direction.includes(toward) { return 0 }
  since = match toward {
    :forward | :back => sample.x_since
    :up | :down => sample.y_since
    :neutral | :down_forward | :down_back | :up_back | :up_forward => @arrival(frame)
  }

  frame - since + 1
}

// How many frames were frozen, from `first` to the one before `end`. Any that are still to come
// count as not frozen.
pub fn Trail.frozen_in(self, first: Int, end: Int) -> Int {
  require @start <= first <= end
  claim result == count_frozen(@frozen, end) - count_frozen(@frozen, first)
  claim 0 <= result <= end - first

  proof counts_between(@frozen, first, end)
  @frozen_before(end) - @frozen_before(first)
}

// Whether two frames are in the same freeze. The earlier one may have been forgotten.
pub fn Trail.is_one_freeze(self, a: Size, b: Size) -> Bool {
  require @start <= max(a, b)
  claim result == are_frozen(@frozen, min(a, b), max(a, b) + 1)

  (first, last) = (min(a, b), max(a, b))
  last < @end and @samples[last - @start].frozen_since <= first
}

fn Trail.frozen_before(self, frame: Int) -> Size {
  require @start <= frame

  if frame < @end { @samples[frame - @start].frozen_before } else { @frozen_total }
}

// How many of the frames before `end` were frozen.
pub spec fn count_frozen(frozen: [Bool], end: Int) -> Int {
  decreases max(end, 0)
  claim 0 <= result <= max(end, 0)

  if end <= 0 { return 0 }
  count_frozen(frozen, end - 1) + (if end <= frozen.size and frozen[end - 1] { 1 } else { 0 })
}

pub spec fn are_frozen(frozen: [Bool], first: Int, end: Int) -> Bool {
  0 <= first and end <= frozen.size and every frame in first..end { frozen[frame] }
}

// Whether the frames from `since` to `last` were frozen, and the one before them wasn't.
spec fn is_frozen_since(frozen: [Bool], since: Int, last: Int) -> Bool {
  since <= last + 1
    and are_frozen(frozen, since, last + 1)
    and (since == 0 or not frozen[since - 1])
}

pub proof fn counts_between(frozen: [Bool], first: Int, end: Int) {
  require 0 <= first <= end
  decreases end - first

  spec count = count_frozen(frozen, end) - count_frozen(frozen, first)
  claim 0 <= count <= end - first
  claim if first < end { (count == end - first) == are_frozen(frozen, first, end) }

  if first < end { counts_between(frozen, first, end - 1) }
}

// Whether a direction was held on each of this many frames, the last of which is `last`.
pub spec fn was_held(all: [Direction], toward: Direction, frames: Int, last: Int) -> Bool {
  frames - 1 <= last < all.size
    and every frame in last - frames + 1..last + 1 { all[frame].includes(toward) }
}

// The first frame of the run of equal directions that a frame is in.
pub spec fn arrival_at(all: [Direction], frame: Int) -> Int {
  decreases max(frame, 0)
  claim result <= frame
  claim if 0 <= frame < all.size {
    result >= 0
      and (every at in result..frame + 1 { all[at] == all[frame] })
      and (result == 0 or all[result - 1] != all[frame])
  }

  if 0 < frame < all.size and all[frame - 1] == all[frame] {
    arrival_at(all, frame - 1)
  } else {
    frame
  }
}

spec fn is_accurate(sample: Sample, frame: Int, all: [Direction]) -> Bool {
  sample.x_since <= frame
    and sample.y_since <= frame
    and frame < all.size
    and sample.direction == all[frame]
    and (every at in sample.x_since..frame + 1 { all[at].x == sample.direction.x })
    and (every at in sample.y_since..frame + 1 { all[at].y == sample.direction.y })
    and (sample.x_since == 0 or all[sample.x_since - 1].x != sample.direction.x)
    and (sample.y_since == 0 or all[sample.y_since - 1].y != sample.direction.y)
}
