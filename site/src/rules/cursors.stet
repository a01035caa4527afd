// How the two cursors move along the shore.
import ./islet { Islet }
import ./stretch { Stretch }

pub table Cursor | label: Str {
  start          | "Start of the stretch"
  end            | "End of the stretch"
}

pub fn Cursor.position(self, stretch: Stretch) -> Size {
  match self {
    :start => stretch.start
    :end => stretch.end()
  }
}

pub fn Cursor.moved(self, stretch: Stretch, meters: Int) -> Stretch {
  match self {
    :start => stretch.with_start_moved(meters)
    :end => stretch.with_end_moved(meters)
  }
}

// Moves to the next marker, clockwise for a `direction` of 1 and back for -1.
pub fn Cursor.stepped(self, stretch: Stretch, islet: Islet, direction: Int) -> Stretch {
  from = @position(stretch)
  distances = islet.positions().map(it => ((it - from) * direction - 1).floor_mod(stretch.lap) + 1)
  @moved(stretch, direction * (distances.min() else panic("an islet has lines")))
}

// Pulls a position onto the nearest marker, if that's within `pull` meters. It stays on its own
// lap, so that a drag can go on over the seam.
pub fn snapped(islet: Islet, position: Int, pull: Int) -> Int {
  lap = islet.lap()
  offsets = islet.positions().map(it => (it - position + lap / 2).floor_mod(lap) - lap / 2)
  nearest = offsets.min_by(offset => offset.abs()) else panic("an islet has lines")
  if nearest.abs() <= pull { position + nearest } else { position }
}

// The stretch that's swept by a drag in either direction.
pub fn swept(from: Int, to: Int, lap: Size) -> Stretch {
  length = (to - from).abs().clamp(1, lap)
  Stretch { start: (if to < from { from - length } else { from }).floor_mod(lap), length, lap }
}
