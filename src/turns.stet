// The line of turns that students have booked.
import json { Json }
import ./requests { Source }

pub const max_turns = 16

// How long a turn may be booked for, in milliseconds.
pub type Length = Int where 1000 <= it <= 600_000

// Which of a name's programs a turn is for.
pub table Scope | only: Source? {
  joystick      | :joystick
  autonomous    | :autonomous
  test          | :test
  any           | none
}

pub data Turn is Json { name: Text, source: Scope, ms_left: Int }

// The first in line is the current one.
pub type Turns { pub readonly line: List<Turn> = [] }

pub fn Turns.new() -> Turns { Turns {} }

// Returns false if the line is full.
pub fn Turns.book(edit self, take turn: Turn) -> Bool {
  if @line.size >= max_turns { return false }
  @line.push(turn)
  true
}

// Returns false if the name has no turns.
pub fn Turns.cancel(edit self, name: Str) -> Bool {
  if not @line.any(turn => turn.name == name) { return false }
  @line.retain(turn => turn.name != name)
  true
}
