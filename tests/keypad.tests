// Tests write directions as fighting game players do, by their place on a numeric keypad: 5 is
// neutral, 6 is forward and 2 is down.
import motions { Direction }

const layout: [Direction; 9] = [
  :down_back,
  :down,
  :down_forward,
  :back,
  :neutral,
  :forward,
  :up_back,
  :up,
  :up_forward,
]

pub fn directions(digits: Str) -> List<Direction> { digits.bytes.map(digit => layout[digit - '1']) }

pub fn digit_of(direction: Direction) -> Int {
  1 + (layout.find(direction) else panic("the keypad has every direction"))
}
