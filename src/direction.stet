// Directions as a character sees them, so that a motion is written once for both sides of the
// screen.

// A position on one axis. Positive is up, and right or forward.
pub type Lean = Int where -1 <= it <= 1

pub type Facing = left | right

// One lean for each axis leaves no way to express opposite directions together.
pub table Direction | x: Lean | y: Lean | arrow: Str {
  neutral           | 0       | 0       | "·"
  forward           | 1       | 0       | "→"
  down_forward      | 1       | -1      | "↘"
  down              | 0       | -1      | "↓"
  down_back         | -1      | -1      | "↙"
  back              | -1      | 0       | "←"
  up_back           | -1      | 1       | "↖"
  up                | 0       | 1       | "↑"
  up_forward        | 1       | 1       | "↗"
}

// Whether this is the other direction, or a diagonal that has it as one of its two parts.
pub fn Direction.includes(self, other: Direction) -> Bool {
  claim result
    == (self == other
      or (self, other) is (:down_forward, :down | :forward)
        | (:down_back, :down | :back)
        | (:up_back, :up | :back)
        | (:up_forward, :up | :forward))

  if other is :neutral { return self is :neutral }
  (other.x == 0 or other.x == @x) and (other.y == 0 or other.y == @y)
}

// Mirrors a direction on the screen to match the way that the character faces.
pub fn seen_by(facing: Facing, right: Lean, up: Lean) -> Direction {
  claim result.y == up
  claim result.x == if facing is :right { right } else { -right }

  match facing {
    :right => with_leans(right, up)
    :left => with_leans(-right, up)
  }
}

table with_leans(x: Lean, y: Lean) -> Direction {
  0  | 0  => :neutral
  1  | 0  => :forward
  1  | -1 => :down_forward
  0  | -1 => :down
  -1 | -1 => :down_back
  -1 | 0  => :back
  -1 | 1  => :up_back
  0  | 1  => :up
  1  | 1  => :up_forward
}

expect seen_by(:right, 1, -1) == :down_forward
expect seen_by(:left, 1, -1) == :down_back
expect Direction.all.filter(held => held.includes(:back)) == [:down_back, :back, :up_back]
expect Direction.all.filter(held => held.includes(:down_back)) == [:down_back]
expect Direction.all.filter(held => held.includes(:neutral)) == [:neutral]
