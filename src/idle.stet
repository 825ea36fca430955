// Waits between requests, on either port, in a way that doesn't hold up a shutdown.
import server/listener

// Reads and returns the blanks that begin the next line, up to `max_size` of them. A shutdown waits
// for a connection that has unread input, as if a request had begun, so they can't be left there.
pub fn read_blanks(
  edit connection: listener.Connection,
  blank: AsciiSet,
  max_size: Size,
) -> List<u8> {
  var blanks = List<u8>()
  loop {
    connection.mark_idle()
    if connection.buffered_size() == 0 { connection.fill_buffer() }
    count = min(connection.buffered().skip(0, blank), max_size - blanks.size)
    if count == 0 { return blanks }
    blanks.extend(connection.buffered()[..count])
    connection.skip(count)
  }
}
