// Reads the trees in a plain file, which another program may write to meanwhile.
//
// A file's size and time can't tell a log that has grown from one that was written over. So each
// read leaves a checksum, and if either has changed by the end, the reads are made again.
import crc
import io
import tasks
import ./input { Trees }
import ./parser

const time_to_grow = 1s
const time_between_looks = 2ms
const bytes_per_look_back = 16 << 10

// What to do with a last line that could still go on.
pub type OpenLine = keep | drop_if_file_grows

// Returns the trees that the file had at the start. Fails if it no longer begins with them.
pub fn read(file: io.File, stretch_bytes: Size, open_line: OpenLine) -> Trees {
  at_start = file.stat()
  with Reads = ReadLog {} {
    size = match open_line {
      :keep => file.size()
      :drop_if_file_grows => finished_size(file)
    }

    trees = input.from_file(size, stretch_bytes, (at, edit buffer) => {
      fill_and_note(file, at, edit buffer)
    })

    if file.stat() != at_start { require_same_bytes(file, Reads.take_all()) }
    trees
  }
}

// Returns the file's size, less a last line that's still being written. Even a program that only
// writes whole lines can be caught in the middle of one.
fn finished_size(file: io.File) -> Size {
  size = file.size()
  line = last_line(file, size)
  if parser.could_go_on(line) and grows_past(file, size) { size - line.size } else { size }
}

// Returns what follows the last line feed in the first `size` bytes.
fn last_line(file: io.File, size: Size) -> List<u8> {
  var backward = List<u8>()
  while backward.size < size {
    var piece = List.filled(min(bytes_per_look_back, size - backward.size), u8(0))
    fill_and_note(file, size - backward.size - piece.size, edit piece)
    piece.reverse()
    (in_line, earlier) = piece.cut('\n')
    backward.extend(in_line)
    if earlier is not none { break }
  }

  backward.reverse()
  backward
}

fn grows_past(file: io.File, size: Size) -> Bool {
  deadline = Clock.monotonic() + time_to_grow
  while file.size() == size and Clock.monotonic() < deadline {
    if tasks.sleep(time_between_looks) is not :woke { fail file.error(:canceled) }
  }

  file.size() > size
}

fn fill_and_note(file: io.File, at: Size, edit buffer: [u8]) {
  fill(file, at, edit buffer)
  Reads.add(Read { at, size: buffer.size, checksum: crc.crc32c(0, buffer) })
}

type Read { at: Size, size: Size, checksum: u32 }

locked port Reads = ReadLog { add, take_all }

type ReadLog { reads: List<Read> = [] }

fn ReadLog.add(edit self, one: Read) { @reads.push(one) }

fn ReadLog.take_all(edit self) -> List<Read> { @reads.take() }

fn require_same_bytes(file: io.File, reads: [Read]) {
  var buffer = List<u8>()
  for Read { at, size, checksum } in reads {
    buffer.grow_to(size, 0)
    fill(file, at, edit buffer[..size])
    if crc.crc32c(0, buffer[..size]) != checksum { fail file.error(:changed) }
  }
}

// Fails if the file has been cut short since its size was taken.
fn fill(file: io.File, at: Size, edit buffer: [u8]) {
  claim every contents: List<u8> {
    if succeeds and buffer.size > 0 and io.holds(file.name, contents) {
      appears_at(contents, buffer, at)
    }
  }

  if file.read_at(at, edit buffer) < buffer.size { fail file.error(:changed) }
}
