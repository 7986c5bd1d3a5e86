// Three students' programs, for generated scenes to act through.
import net
import ./programs { Program, connect }
import ./requests { Source }

pub type Student = ann | bo | cy

pub table Push | power: Int {
  back         | -100
  neutral      | 0
  ahead        | 100
}

pub type Club { sources: [Source; 3], programs: List<Program> }

// Takes each student's source. Nothing here waits for the daemon, which may be frozen.
pub fn Club.new(sources: [Source; 3]) -> Club {
  Club { sources, programs: Student.all.map(who => seat(who, sources[Int(who)])) }
}

pub fn Club.say(self, who: Student, line: Str) { @programs[Int(who)].say(line) }
pub fn Club.request(self, who: Student, what: Str) { @programs[Int(who)].request(what) }
pub fn Club.reply(edit self, who: Student) -> Text { @programs[Int(who)].reply() }

pub fn Club.reconnect(edit self, who: Student) {
  Net.close(@programs[Int(who)].connection)
  @programs[Int(who)] = seat(who, @sources[Int(who)])
}

fn seat(who: Student, source: Source) -> Program {
  program = connect()
  program.say("hello {source.name} {who.name}")
  program
}
