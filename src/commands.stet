// A command for one switch, and how the drill's contact with a controller stands.
import ./network { Network, Position, SwitchId }

pub data Command { switch: SwitchId, to: Position }

pub fn Command.describe(self, grid: Network) -> Text {
  verb = match @to {
    :open => "open"
    :closed => "close"
  }

  "{verb} {grid.switches[@switch].name}"
}

// A controller is given one command at a time.
pub type Contact =
  | idle
  | awaited(Command)
  | silent(Command)  // It timed out, and may yet answer.
  | exited
  | lost  // It exited without answering.

pub fn Contact.unanswered(self) -> Command? {
  claim (result is none) == (self is :idle | :exited | :lost)
  claim if result is some(command) { self == :awaited(command) or self == :silent(command) }

  match self {
    :awaited(command) | :silent(command) => command
    :idle | :exited | :lost => none
  }
}

pub fn Contact.has_exited(self) -> Bool { self is :exited | :lost }
