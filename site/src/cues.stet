// The cue sheet, from which a game makes the decisions that the page would.
import json { Json }
import ./clips { Clip, clips_of, first_clip, next_clip }
import ./score { Band, Score, Tempo }

// A clip's file for each band that the game may be in.
pub data ByBand { ground: Text, storm: Text, orbit: Text }

pub data Cue { file: Text, beats: Int, next: ByBand }

pub data CueSheet { tempo: Tempo, start: ByBand, clips: List<Cue> }

pub CueSheet is Json

pub fn sheet_of(score: Score) -> CueSheet {
  claim result.tempo == score.tempo and result.clips.size == clips_of(score).size
  claim every band: Band {
    result.start.file_for(band) == first_clip(score, band).file(score)
  }

  claim every i, clip in clips_of(score) {
    result.clips[i].file == clip.file(score)
      and result.clips[i].beats == clip.beats
      and every band: Band {
        result.clips[i].next.file_for(band) == next_clip(score, clip, band).file(score)
      }
  }

  // A game is never sent to a clip that isn't there.
  claim every band: Band {
    any cue in result.clips { cue.file == result.start.file_for(band) }
  }

  claim every from in result.clips {
    every band: Band {
      any cue in result.clips { cue.file == from.next.file_for(band) }
    }
  }

  wanted = clips_of(score)
  listed = wanted.map(clip => cue_of(score, clip))
  prove every clip in wanted {
    any cue in listed { cue.file == clip.file(score) }
  }

  prove every i in 0..listed.size {
    every band: Band {
      any clip in wanted { clip.file(score) == listed[i].next.file_for(band) }
    }
  }

  CueSheet {
    tempo: score.tempo,
    start: by_band(band => first_clip(score, band).file(score)),
    clips: listed,
  }
}

fn cue_of(score: Score, clip: Clip) -> Cue {
  claim result.file == clip.file(score)
  claim every band: Band {
    result.next.file_for(band) == next_clip(score, clip, band).file(score)
  }

  claim every band: Band {
    if clips.is_clip(score, clip) { clips_of(score).has(next_clip(score, clip, band)) }
  }

  Cue {
    file: clip.file(score),
    beats: clip.beats,
    next: by_band(band => next_clip(score, clip, band).file(score)),
  }
}

fn by_band(file_for: fn(Band) -> Text) -> ByBand {
  ByBand { ground: file_for(:ground), storm: file_for(:storm), orbit: file_for(:orbit) }
}

pub fn ByBand.file_for(self, band: Band) -> Str {
  match band {
    :ground => @ground
    :storm => @storm
    :orbit => @orbit
  }
}
