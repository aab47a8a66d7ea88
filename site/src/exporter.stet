// Makes the ZIP for a game, while the rest of the page goes on.
import browser
import json
import locale
import tasks
import worker
import widgets/toasts
import ./bundle { Bundle, Recording }
import ./clips { Clip }
import ./cues
import ./files
import ./mixdown
import ./score { Score }
import ./studio

const zip_name = "space-elevator-music.zip"
const how_to_play: Str = embed "how-to-play.txt"

data NoWorker {}

pub var clips_done = 0
pub var clip_count = 0

// This stays until the next export, since its toast may go unseen.
pub var last_outcome: Text? = none

// The score is a copy, so no later edit reaches the ZIP.
pub action download(score: Score) {
  skip if running

  @last_outcome = none

  // A browser that's short of memory may throw from any call, which is a panic here.
  await tasks.isolated(() => Files.download(await pack(score))) catch _ {
    return announce("The export failed, so nothing was downloaded. You can try again.", :error)
  }

  announce("Exported {@clip_count} clips in {zip_name}.", :success)
}

pub fn cancel() {
  if not download.running { return }
  download.stop()
  announce("The export was canceled, so nothing was downloaded.", :info)
}

fn announce(outcome: Str, kind: toasts.Kind) {
  @last_outcome = outcome
  toasts.show(outcome, kind: kind)
}

// There can be 50 million samples, so a worker keeps them and does the sums.
fn pack(score: Score) -> File {
  // It can neither see a later edit nor make one.
  claim never uses studio.score
  claim never uses Storage

  wanted = clips.clips_of(score)
  (@clips_done, @clip_count) = (0, wanted.size)
  local_time = Clock.now() + (locale.utc_offset(Clock.now()) else 0s)
  var packer = await worker.keep(() => Bundle(local_time)) else fail NoWorker {}
  for clip in wanted {
    recording = await record(score, clip)
    await packer.run((edit it) => it.hear(recording))
    @clips_done += 1
  }

  var parts = List<Blob>()
  for _ in wanted {
    parts.push(blob_of(await packer.run((edit it) => it.write_clip())))
  }

  for (name, text) in text_files(score) {
    parts.push(blob_of(await packer.run((edit it) => it.zip.add(name, text))))
  }

  parts.push(blob_of(await packer.run(it => it.zip.ending())))
  File(parts, zip_name, type: "application/zip")
}

// A clip is rendered from its own moment in its loop, so a held chord is in phase across a cut.
fn record(score: Score, clip: Clip) -> Recording {
  places = List.filled_by(clip.beats, gone => clip.place_after(gone))
  sound = await mixdown.render(score, places, first_beat: clip.start.beat())
  Recording { file: clip.file(score), sound }
}

fn text_files(score: Score) -> List<(Text, Text)> {
  [
    ("cues.json", json.pretty(json.encode(cues.sheet_of(score)))),
    (files.score_file_name, files.score_text(score)),
    ("how-to-play.txt", how_to_play),
  ]
}

fn blob_of(bytes: [u8]) -> Blob { Files.from_bytes("", "", bytes) }
