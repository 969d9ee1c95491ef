import system { FakeDisk }

with Fs, Disk, FileInfo, FileControl = FakeDisk.new()

const samples: List<List<u8>> = ["first", "", "the third", List.filled(5000, u8('x'))]

fn write_samples(count: Int) {
  var journal = Journal.open("ridge/state")
  journal.rewrite(samples[0])
  for record in samples[1..count] { journal.append(record) }
}

fn read_back() -> List<List<u8>> { Journal.open("ridge/state").read() }

test "a new folder has no records, and then those that were saved since the last rewrite" {
  expect read_back().is_empty()
  write_samples(4)
  expect read_back() == samples
  write_samples(2)
  expect read_back() == samples[..2]
}

test "a power cut loses no record that was saved, and isn't taken for damage" {
  var journal = Journal.open("ridge/state"), saved = 0
  journal.rewrite("old")
  Disk.garbles_torn_writes = each(false, true)
  Disk.power_loss_after = each(0..18)
  for record in samples {
    {
      if saved == 0 { journal.rewrite(record) } else { journal.append(record) }
    } catch _ {
      break
    }

    saved += 1
  }

  _ = take journal
  Disk.restart(each(0..20))
  records = read_back()
  expect (saved == 0 and records == ["old"])
    or (max(saved, 1) <= records.size <= saved + 1 and records == samples[..records.size])
}

test "a changed byte is damage, unless it's in the mark and so does no harm" {
  write_samples(3)
  at = each(0..Fs.files["ridge/state/journal"].size)
  bit = each(u8(1), u8(0x80))
  Fs.files["ridge/state/journal"][at] ^= bit
  if signature.size <= at < header_size {
    expect read_back() == samples[..3]
  } else {
    expect read_back() fails Damaged {}
  }
}

test "a file that has lost its end is damaged, even between two records" {
  write_samples(3)
  size = each(0..Fs.files["ridge/state/journal"].size)
  Fs.files["ridge/state/journal"].truncate(size)
  expect read_back() fails Damaged {}
}

test "a read that fails is tried again, and is only damage if it keeps failing" {
  write_samples(3)
  failures = each(0..=3)
  for _ in 0..failures { Fs.read.answer_next(:failed(:other)) }
  if failures < 3 {
    expect read_back() == samples[..3]
  } else {
    expect read_back() fails Damaged {}
  }
}

test "nothing is appended to a file that something else has removed or cut" {
  var journal = Journal.open("state")
  expect not journal.can_append()
  journal.rewrite("first")
  expect journal.can_append()
  if each(true, false) { io.remove("state/journal") } else { io.save("state/journal", "") }
  expect not journal.can_append()
}

test "only one relay has the folder at a time" {
  _first = Journal.open("state")
  expect Journal.open("state") fails error.Error { .. }
}
