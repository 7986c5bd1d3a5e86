// Splits what a program sends into lines. Of one that's too long it keeps the start, which
// streams.LineReader doesn't, since that may say stop.
import ./protocol

// One byte more than a line may have, so that a line that was cut short is still too long.
const max_kept_bytes = protocol.max_line_bytes + 1

pub type Inbox { pub unread: List<u8> = [], line: List<u8> = [] }
  // A line that never ends doesn't use up memory.
  claim @line.size <= 257

pub fn Inbox.new() -> Inbox { Inbox {} }

// Returns the next line with its newline, or none once all is read. The last needs no newline.
pub fn Inbox.next_line(edit self, has_ended: Bool) -> List<u8>? {
  newline = @unread.find('\n')
  end = if newline is some(at) { at + 1 } else { @unread.size }
  @line.extend(@unread[..end].first_items(max_kept_bytes - @line.size))
  @unread.remove_range(0, end)

  is_whole = newline is not none or (has_ended and not @line.is_empty())
  if is_whole { replace(edit @line, []) } else { none }
}
