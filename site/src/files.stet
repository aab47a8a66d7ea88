// Takes a score in and out of the page as a file.
import browser
import json
import widgets/toasts
import ./edits
import ./score { Score }
import ./studio

pub fn download_score() {
  Files.download(File([json.pretty(json.encode(studio.score))], "space-elevator-score.json"))
}

pub action open_score(file: File) {
  queue if running

  text = await Files.read_text(file) else ""
  opened = json.try_decode<Score>(text) else {
    toasts.show(
      "{Files.name(file)} isn't a score from this page, so nothing has changed.",
      kind: :error,
    )
    return
  }

  replace_score(edits.tidied(opened), "Opened {Files.name(file)}.")
}

pub fn replace_score(next: Score, notice: Str) {
  if next == studio.score {
    toasts.show(notice)
  } else if studio.change(score => score = next) {
    toasts.show("{notice} Undo brings back the last score.")
  }
}
