// The line of turns that students have booked.
import json { Json }
import ./motors { Time }
import ./requests { Sender, Source }

pub const max_turns = 16

// How long a turn may be booked for, in milliseconds.
pub type Length = Int where 1000 <= it <= 600_000

// Which of a name's programs a turn is for.
pub table Scope | only: Source? {
  joystick      | :joystick
  autonomous    | :autonomous
  test          | :test
  any           | none
}

pub data Turn is Json { name: Text, source: Scope, ms_left: Size }

pub fn Turn.lets_in(self, name: Str, source: Source) -> Bool {
  name == @name and (@source is :any or @source.only == source)
}

// The first in line is the current one.
pub type Turns {
  pub readonly line: List<Turn> = [],
  pub readonly counted_to: Time = 0,  // when the current turn had its `ms_left`
}
  claim @line.size <= 16

pub fn Turns.new() -> Turns { Turns {} }

pub fn Turns.lets_in(self, sender: Sender) -> Bool {
  claim result == not @shuts_out(sender)

  current = @line.first() else return true
  current.lets_in(sender.name, sender.source)
}

pub spec fn Turns.shuts_out(self, sender: Sender) -> Bool {
  @line.first() is some(turn)
    and (turn.name != sender.name or match turn.source {
      :joystick => sender.source is not :joystick
      :autonomous => sender.source is not :autonomous
      :test => sender.source is not :test
      :any => false
    })
}

// Returns false if the line is full.
pub fn Turns.book(edit self, take turn: Turn, now: Time) -> Bool {
  if @line.size >= max_turns { return false }
  if @line.is_empty() { @counted_to = now }
  @line.push(turn)
  true
}

// Returns false if the name has no turns.
pub fn Turns.cancel(edit self, name: Str, now: Time) -> Bool {
  if not @line.any(turn => turn.name == name) { return false }
  if @line[0].name == name { @counted_to = now }
  @line.retain(turn => turn.name != name)
  true
}

// The time since the last count comes off the current turn if the robot was running.
pub fn Turns.count_time(edit self, now: Time, was_running: Bool) {
  if was_running and not @line.is_empty() {
    @line[0].ms_left = max(@line[0].ms_left - (now - @counted_to), 0)
  }

  @counted_to = now
}

// Whether these are the turns from `before`, with up to this much time taken from the first.
pub spec fn Turns.is_charged(self, ms: Int, before: Turns) -> Bool {
  @line.size == before.line.size and every place, was in before.line {
    @line[place].name == was.name
      and @line[place].source == was.source
      and @line[place].ms_left == if place == 0 { max(was.ms_left - ms, 0) } else { was.ms_left }
  }
}

// Removes and returns the current turn if its time is used up.
pub fn Turns.take_finished(edit self) -> Turn? {
  if @line.first()?.ms_left == 0 { @line.remove(0) } else { none }
}
