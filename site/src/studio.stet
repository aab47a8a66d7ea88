// The score that's being written.
import ./starter { starter_score }

pub live score = starter_score
