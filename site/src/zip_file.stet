// Writes a ZIP with no compression, a file at a time, so that it needn't all be in one list.
import crc
import time

const version_needed = 20
const earliest_year = 1980
const latest_year = 2107

// The directory goes at the end, and says where each file begins.
pub type ZipWriter { stamp: u32, size: u32 = 0, count: u16 = 0, directory: List<u8> = [] }

// A game's tools may go by a file's date to see that it has changed. A ZIP has no time zones, so
// `local_time` should read in UTC as the clock on the wall does.
pub fn ZipWriter.new(local_time: Moment) -> ZipWriter {
  (day, clock) = (time.date(local_time), time.time_of_day(local_time))

  // The format has no other years, and a wrong clock shouldn't stop a download.
  year = Int(day.year).clamp(earliest_year, latest_year) - earliest_year
  date_bits = (year << 9) | (day.month << 5) | day.day
  time_bits = (clock.hour << 11) | (clock.minute << 5) | (clock.second / 2)
  ZipWriter { stamp: u32((date_bits << 16) | time_bits) }
}

// Returns the ZIP's next bytes. The name has to be ASCII.
pub fn ZipWriter.add(edit self, name: Str, contents: [u8]) -> List<u8> {
  fields = @shared_fields(name, contents)
  @directory.put_le32(0x0201_4b50)
  @directory.put_le16(version_needed)  // The version that made it.
  @directory.extend(fields)
  @directory.grow_by(10, 0)  // No comment, the first disk, and no attributes.
  @directory.put_le32(@size)
  @directory.extend(name)

  var written = List<u8>()
  written.put_le32(0x0403_4b50)
  written.extend(fields)
  written.extend(name)
  written.extend(contents)
  @size += u32(written.size)
  @count += 1
  written
}

// These come before the file, and again in the directory.
fn ZipWriter.shared_fields(self, name: Str, contents: [u8]) -> List<u8> {
  var fields = List<u8>()
  fields.put_le16(version_needed)
  fields.put_le32(0)  // No flags, and no compression.
  fields.put_le32(@stamp)
  fields.put_le32(crc.crc32(0, contents))
  fields.put_le32(u32(contents.size))  // The size in the ZIP,
  fields.put_le32(u32(contents.size))  // and out of it.
  fields.put_le16(u16(name.size))
  fields.put_le16(0)  // No extra field.
  fields
}

// Returns the ZIP's last bytes.
pub fn ZipWriter.ending(self) -> List<u8> {
  var written = copy @directory
  written.put_le32(0x0605_4b50)
  written.put_le32(0)       // It's all on the first disk.
  written.put_le16(@count)  // The files on this disk,
  written.put_le16(@count)  // and in all.
  written.put_le32(u32(@directory.size))
  written.put_le32(@size)
  written.put_le16(0)  // No comment.
  written
}
