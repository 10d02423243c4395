// Turns a controller's stick and buttons into directions, charges and a game's commands, and
// remembers a press that's slightly early until the game is ready for it.

pub module

import ./src/command
import ./src/controller
import ./src/direction
import ./src/history
import ./src/input
import ./src/log
import ./src/motion
import ./src/near_miss
import ./src/pad
import ./src/stick

// Button and Action are the game's own types, usually variants.
pub type Controller<Button: Equal + Copy + Owned, Action: Equal + Copy + Owned> =
  controller.Controller<Button, Action>

pub type Settings = controller.Settings
pub type DeadZone = stick.DeadZone
pub type Percent = stick.Percent
pub type Opposites = pad.Opposites

// The game's commands.
pub type Command<Button: Equal + Copy + Owned, Action: Equal + Copy + Owned> =
  command.Command<Button, Action>

pub type Motion = motion.Motion
pub type Step = motion.Step
pub type Frames = motion.Frames
pub type Direction = direction.Direction
pub type Lean = direction.Lean

// What goes in on each frame.
pub type Reading<Button: Equal + Copy + Owned> = input.Reading<Button>
pub type Stick = stick.Stick
pub type Pad = pad.Pad
pub type Facing = direction.Facing

// What comes out.
pub type Choice<Button: Equal + Copy + Owned, Action: Equal + Copy + Owned> =
  command.Choice<Button, Action>

pub type Press<Button: Equal + Copy + Owned> = input.Press<Button>
pub type Trigger<Button: Equal + Copy + Owned> = input.Trigger<Button>

// The history.
pub type Entry<Button: Equal + Copy + Owned, Action: Equal + Copy + Owned> =
  history.Entry<Button, Action>

pub type Attempt<Button: Equal + Copy + Owned, Action: Equal + Copy + Owned> =
  history.Attempt<Button, Action>

pub type Outcome<Action: Equal + Copy + Owned> = log.Outcome<Action>
pub type NearMiss<Action: Equal + Copy + Owned> = near_miss.NearMiss<Action>
pub type Reason<Action: Equal + Copy + Owned> = near_miss.Reason<Action>
