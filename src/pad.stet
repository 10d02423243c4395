// Resolves opposite directions, which a keyboard, or a stick and a pad, can hold at the same time.
import ./direction { Lean }

// Four direction switches, as they point on the screen.
pub data Pad { left: Bool = false, right: Bool = false, down: Bool = false, up: Bool = false }

internal fn Pad.union(self, other: Pad) -> Pad {
  Pad {
    left: @left or other.left,
    right: @right or other.right,
    down: @down or other.down,
    up: @up or other.up,
  }
}

// What holding two opposite directions means. With up_wins, left and right cancel. With last_wins
// and first_wins, two that go down on the same frame cancel.
pub type Opposites = cancel | up_wins | last_wins | first_wins

// Two opposite switches. While both are held, it remembers which one was held first.
type Axis = single(Lean) | both(Lean)

fn Axis.after(self, negative: Bool, positive: Bool) -> Axis {
  match (negative, positive) {
    (false, false) => :single(0)
    (true, false) => :single(-1)
    (false, true) => :single(1)
    (true, true) => match self {
      :single(first) | :both(first) => :both(first)
    }
  }
}

fn Axis.lean(self, rule: Opposites, is_vertical: Bool) -> Lean {
  match self {
    :single(lean) => lean
    :both(first) => match rule {
      :cancel => 0
      :up_wins => if is_vertical { 1 } else { 0 }
      :last_wins => -first
      :first_wins => first
    }
  }
}

pub type Resolver { rule: Opposites, horizontal: Axis, vertical: Axis }

pub fn Resolver.new(rule: Opposites) -> Resolver {
  Resolver { rule, horizontal: :single(0), vertical: :single(0) }
}

// Takes one frame's switches, and returns how far right and how far up they point.
pub fn Resolver.resolve(edit self, held: Pad) -> (Lean, Lean) {
  claim is_faithful(result.0, held.left, held.right)
  claim is_faithful(result.1, held.down, held.up)

  @horizontal = @horizontal.after(held.left, held.right)
  @vertical = @vertical.after(held.down, held.up)
  (@horizontal.lean(@rule, is_vertical: false), @vertical.lean(@rule, is_vertical: true))
}

// Only a direction that's held is reported, and one that's held without its opposite always is.
pub spec fn is_faithful(lean: Lean, negative: Bool, positive: Bool) -> Bool {
  if lean < 0 { negative } else if lean > 0 { positive } else { negative == positive }
}
