// The cue sheet, from which a game makes the decisions that the page would.
import json { Json }
import ./clips { Clip, clips_of, first_clip, next_clip }
import ./score { Band, Score, Tempo }

// A clip's file for each band that the game may be in.
pub data ByBand { ground: Text, storm: Text, orbit: Text }

pub data Cue { file: Text, beats: Int, next: ByBand }

pub data CueSheet { tempo: Tempo, start: ByBand, clips: List<Cue> }

pub CueSheet is Json

pub fn sheet_of(score: Score) -> CueSheet {
  CueSheet {
    tempo: score.tempo,
    start: by_band(band => first_clip(score, band).file(score)),
    clips: clips_of(score).map(clip => cue_of(score, clip)),
  }
}

fn cue_of(score: Score, clip: Clip) -> Cue {
  Cue {
    file: clip.file(score),
    beats: clip.beats,
    next: by_band(band => next_clip(score, clip, band).file(score)),
  }
}

fn by_band(file_for: fn(Band) -> Text) -> ByBand {
  ByBand { ground: file_for(:ground), storm: file_for(:storm), orbit: file_for(:orbit) }
}

pub fn ByBand.file_for(self, band: Band) -> Str {
  match band {
    :ground => @ground
    :storm => @storm
    :orbit => @orbit
  }
}
