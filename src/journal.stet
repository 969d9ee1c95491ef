// A file of records that outlasts a power cut, and tells a write that was cut short from damage.
//
//   file    signature (8), mark, records
//   mark    how much of the file is known to be on the disk (8), and a CRC-32 of that
//   record  size (8), bytes, and a CRC-32 of those that carries on from the last record's
//
// The first record comes with the file, which is replaced whole. The others are appended, and the
// mark follows each once it's synced. So a cut can only spoil what's past the mark, or the mark.
import crc
import error
import io
import tasks

const signature = "mixer 1\n"
const header_size = signature.size + 12

// A disk's error may pass, so it only counts as damage if it comes this many times.
const read_attempts = 3

pub data Damaged {}

pub type Journal {
  path: Path,
  lock: io.Lock,
  pub readonly size: Size = 0,
  checksum: u32 = 0,  // the last record's
}

// Makes the folder if it's missing, and keeps other relays out of it until this is dropped.
pub fn Journal.open(folder: Path) -> Journal {
  io.make_folders(folder)
  lock = io.lock("{folder}/", 0s) catch io.Error { reason: :busy, .. } {
    fail error.other("another relay is using the --state folder")
  }

  Journal { path: "{folder}/journal", lock }
}

fn mark(size: Size) -> List<u8> {
  var bytes = List<u8>()
  bytes.put_be64(u64(size))
  bytes.put_be32(crc.crc32(0, bytes))
  bytes
}

// Returns none if a cut has spoiled it.
fn read_mark(bytes: [u8]) -> Size? {
  size = try Size.of(try bytes.be64(0))
  if bytes == mark(size) { size } else { none }
}

// Returns the record as it goes in the file, and its checksum.
fn framed(record: [u8], last_checksum: u32) -> (List<u8>, u32) {
  var bytes = List<u8>()
  bytes.put_be64(u64(record.size))
  bytes.extend(record)
  checksum = crc.crc32(last_checksum, bytes)
  bytes.put_be32(checksum)
  (bytes, checksum)
}

// Returns the record that these bytes begin with, and its checksum, if it's whole.
fn first_record(bytes: [u8], last_checksum: u32) -> ([u8], u32)? {
  end = 8 + try Size.of(try bytes.be64(0))
  checksum = try bytes.be32(end)
  if crc.crc32(last_checksum, bytes[..end]) == checksum { (bytes[8..end], checksum) } else { none }
}

fn records_in(file: [u8]) -> List<List<u8>> fails Damaged {
  if file.size < header_size or not file.starts_with(signature) { fail Damaged {} }

  var records = List<List<u8>>(), end = header_size, checksum = u32(0)
  while first_record(file[end..], checksum) is some((record, its_checksum)) {
    records.push(copy record)
    end += record.size + 12
    checksum = its_checksum
  }

  if records.is_empty() { fail Damaged {} }
  if read_mark(file[signature.size..header_size]) is some(synced) and end < synced {
    fail Damaged {}
  }

  records
}

// Returns every record that was saved, and perhaps one that was being saved. A new folder has none.
pub fn Journal.read(self) -> List<List<u8>> {
  for _ in 0..read_attempts {
    file = io.read(@path) catch e {
      if e.reason is :missing { return [] }
      if e.reason is not :other or tasks.sleep(1s) is not :woke { fail e }
      continue
    }

    return records_in(file)
  }

  fail Damaged {}
}

// Replaces all the records with this one.
pub fn Journal.rewrite(edit self, record: [u8]) {
  (bytes, checksum) = framed(record, 0)
  size = header_size + bytes.size
  io.save(@path, concat([signature, mark(size), bytes]))
  (@size, @checksum) = (size, checksum)
}

// This is false until the first rewrite, and if something else has removed or resized the file.
pub fn Journal.can_append(self) -> Bool { @size > 0 and io.stat(@path)?.size == @size }

// The record is on the disk when this returns.
pub fn Journal.append(edit self, record: [u8]) {
  claim if succeeds { io.File.sync returned _ }

  (bytes, checksum) = framed(record, @checksum)
  file = io.open_to_write(@path, create: false)
  file.write_at(@size, bytes)
  file.sync()
  (@size, @checksum) = (@size + bytes.size, checksum)

  // The mark only serves to find damage, so it needn't hold up a frame with a sync of its own.
  file.write_at(signature.size, mark(@size))
}
