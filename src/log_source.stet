// Where a log's bytes come from.
//
// An ordinary file may be overwritten between two reads, which would splice a row from two logs.
// Its size and time can't tell that from a log that's growing, so its bytes are compared instead.
import io

const chunk_bytes = 1 << 16
const landmark_bytes = 4096  // more than the longest row

pub data Changed { file: Text }

pub type Source = file(LogFile) | stream(io.Reader)

// What a part of the file held when it was read.
data Span { at: Size, bytes: List<u8> }

// `first` and `last` are the file's two ends as it was opened, and `latest` is the end of what has
// been handed out.
pub type LogFile { file: io.File, size: Size, first: Span, last: Span, latest: Span }

// Reads standard input if there's no path. This doesn't wait for a writer.
pub fn open(path: Path?) -> Source {
  file = match path {
    some(named) => io.open(named)
    none => io.open_stdin() else return :stream(io.stdin())
  }

  if file.stat().kind is not :file { return :stream(file.into_reader()) }

  size = file.size()
  end_bytes = min(size, landmark_bytes)
  (first, last) = (read_span(file, 0, end_bytes), read_span(file, size - end_bytes, end_bytes))
  :file(LogFile { file, size, first, last, latest: Span { at: 0, bytes: [] } })
}

// Returns none at the log's end. If a time limit interrupts this, it can be called again.
pub fn Source.next_chunk(edit self) -> List<u8>? {
  match edit self {
    :file(file) => file.next_chunk()
    :stream(stream) => stream.next()
  }
}

fn LogFile.next_chunk(edit self) -> List<u8>? {
  at = @latest.at + @latest.bytes.size
  if at == @size { return none }

  // These are all read again after the chunk, so the file had them and the chunk at the same time.
  chunk = read_span(@file, at, min(@size - at, chunk_bytes))
  for span in [@first, @last, @latest] { check_span(@file, span) }
  check_span(@file, chunk)

  kept = chunk.bytes.last_items(landmark_bytes)
  @latest = Span { at: at + chunk.bytes.size - kept.size, bytes: kept }
  take chunk.bytes
}

fn read_span(file: io.File, at: Size, size: Size) -> Span {
  var bytes = List.filled(size, u8(0))
  if file.read_at(at, edit bytes) < size { fail Changed { file: file.name } }
  Span { at, bytes }
}

fn check_span(file: io.File, span: Span) {
  if read_span(file, span.at, span.bytes.size) != span { fail Changed { file: file.name } }
}
