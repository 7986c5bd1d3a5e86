import streams

type Piece = newline | letter | long_run | pause

// Returns the lines without their newlines, and none for each that's too long.
fn Inbox.drain(edit self, has_ended: Bool) -> List<List<u8>?> {
  var lines = List<List<u8>?>()
  while @next_line(has_ended) is some(line) {
    lines.push(if line.size > 256 { none } else { copy (line.strip_suffix("\n") else line[..]) })
  }

  lines
}

fn library_lines(take sent: List<u8>) -> List<List<u8>?> {
  var reader = streams.LineReader.new(256), lines = List<List<u8>?>()
  loop {
    has_line = reader.next_from_buffer(edit sent, true) catch _ {
      lines.push(none)
      continue
    }

    if not has_line { return lines }
    lines.push(copy reader.line())
  }
}

test "it finds the lines that the library does, however they're split on the way" (
  pieces: List<Piece>,
) {
  var inbox = Inbox.new(), sent = List<u8>(), lines = List<List<u8>?>()
  for piece in pieces {
    text: Text = match piece {
      :newline => "\n"
      :letter => "a"
      :long_run => "b".repeat(255)
      :pause => ""
    }

    sent.extend(text)
    inbox.unread.extend(text)
    if piece is :pause { lines.append(inbox.drain(false)) }
  }

  expect lines + inbox.drain(true) == library_lines(sent)
}
