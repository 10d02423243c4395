// Turns a controller's stick and buttons into directions, charges and a game's commands.

pub module

import ./src/command
import ./src/direction
import ./src/input
import ./src/motion
import ./src/pad
import ./src/stick

pub type Lean = direction.Lean

pub type Direction = direction.Direction
pub type Facing = direction.Facing
pub type Opposites = pad.Opposites
pub type Pad = pad.Pad
pub type DeadZone = stick.DeadZone
pub type Percent = stick.Percent
pub type Stick = stick.Stick
pub type Frames = motion.Frames
pub type Motion = motion.Motion
pub type Step = motion.Step
pub type Press<Button: Equal + Copy + Owned> = input.Press<Button>
pub type Reading<Button: Equal + Copy + Owned> = input.Reading<Button>
pub type Trigger<Button: Equal + Copy + Owned> = input.Trigger<Button>

pub type Choice<Button: Equal + Copy + Owned, Action: Equal + Copy + Owned> =
  command.Choice<Button, Action>

pub type Command<Button: Equal + Copy + Owned, Action: Equal + Copy + Owned> =
  command.Command<Button, Action>
