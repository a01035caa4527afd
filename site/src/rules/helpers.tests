import ./profile { Profile, Reading }

// Builds a profile from pairs of whole meters out and millimeters up.
pub fn profile_of(points: [(Int, Int)]) -> Profile {
  Profile { readings: points.map(((meters, height)) => Reading { distance: meters * 100, height }) }
}
