// Reads the trees in a plain file, which another program may write to meanwhile.
//
// A file's size and time can't tell a log that has grown from one that was written over. So each
// read leaves a checksum, and if either has changed by the end, the reads are made again.
import crc
import io
import ./input { Trees }

// Returns the trees that the file had at the start. Fails if it no longer begins with them.
pub fn read(file: io.File, stretch_bytes: Size) -> Trees {
  at_start = file.stat()
  with Reads = ReadLog {} {
    trees = input.from_file(file.size(), stretch_bytes, (at, edit buffer) => {
      fill(file, at, edit buffer)
      Reads.add(Read { at, size: buffer.size, checksum: crc.crc32c(0, buffer) })
    })

    if file.stat() != at_start { require_same_bytes(file, Reads.take_all()) }
    trees
  }
}

type Read { at: Size, size: Size, checksum: u32 }

locked port Reads = ReadLog { add, take_all }

type ReadLog { reads: List<Read> = [] }

fn ReadLog.add(edit self, one: Read) { @reads.push(one) }

fn ReadLog.take_all(edit self) -> List<Read> { @reads.take() }

fn require_same_bytes(file: io.File, reads: [Read]) {
  var buffer = List<u8>()
  for Read { at, size, checksum } in reads {
    buffer.grow_to(size, 0)
    fill(file, at, edit buffer[..size])
    if crc.crc32c(0, buffer[..size]) != checksum { fail file.error(:changed) }
  }
}

// Fails if the file has been cut short since its size was taken.
fn fill(file: io.File, at: Size, edit buffer: [u8]) {
  claim every contents: List<u8> {
    if succeeds and buffer.size > 0 and io.holds(file.name, contents) {
      appears_at(contents, buffer, at)
    }
  }

  if file.read_at(at, edit buffer) < buffer.size { fail file.error(:changed) }
}
