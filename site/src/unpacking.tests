// Helpers that have the page export a score, and read what's in the ZIP.
import crc
import json
import test_tabs { BrowserTab, becomes_true }
import ./cues { CueSheet }
import ./score { Score }

pub data Unpacked { files: Map<Text, List<u8>> }

pub fn start_export(tab: BrowserTab) {
  tab.click("Export")
  tab.click("Download for a game")
}

// Waits for the tab's one download.
pub fn arrival(tab: BrowserTab) -> Unpacked {
  expect becomes_true(60s, () => tab.downloads().size > 0)
  [saved] = tab.downloads() else panic("just one file arrives")
  expect saved.name == "space-elevator-music.zip"
  var files = Map<Text, List<u8>>(), rest = saved.body[..]
  while rest.le32(0) == 0x0403_4b50 {
    start = 30 + Int(rest.le16(26) else panic("a header has its name's length"))
    end = start + Int(rest.le32(18) else panic("a header has its file's size"))
    name = rest[30..start].utf8_lossy()
    expect not files.has(name) and rest.le32(14) == crc.crc32(0, rest[start..end])
    files[name] = rest[start..end]
    rest = rest[end..]
  }

  Unpacked { files }
}

pub fn Unpacked.file(self, name: Str) -> [u8] {
  @files.get(name) else panic("the ZIP has that file")
}

pub fn Unpacked.sheet(self) -> CueSheet { json.decode_strict<CueSheet>(@file("cues.json")) }

pub fn Unpacked.score(self) -> Score { json.decode<Score>(@file("space-elevator-score.json")) }

// How many samples a clip has in each channel.
pub fn Unpacked.length(self, name: Str) -> Int { (@file(name).size - 44) / 4 }

// A WAV file's samples, left and right in turn.
pub fn samples_of(file: [u8]) -> List<Int> {
  List.filled_by(
    (file.size - 44) / 2,
    i => Int(i16.wrap(file.le16(44 + i * 2) else panic("it's within the file"))),
  )
}

pub fn loudest(samples: [Int]) -> Int { samples.map(sample => sample.abs()).max() else 0 }
