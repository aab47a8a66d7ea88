// Groups a journey's frames into the straight lines that a chart draws for the music.
import ./journey { Frame, Section }

pub data Point { tick: Int, level: Int }

// An unbroken run of one section.
pub data Stretch { section: Section, start: Point, end: Point }

pub fn stretches_of(frames: [Frame]) -> List<Stretch> {
  var stretches = List<Stretch>()
  for frame in frames {
    var point = Point { tick: frame.tick, level: frame.level }
    if edit stretches.last() is some(last) {
      // A link has already begun to climb by its first frame, which would tilt the loop before it.
      if last.section is :band_loop(_) { point.level = last.start.level }
      last.end = point
      if last.section == frame.section { continue }
    }

    stretches.push(Stretch { section: frame.section, start: point, end: point })
  }

  stretches
}
