// The sand budget: a bar for each sector, and an arrow from each loss to the gain it's paired with.
import ../rules/budget { Budget, Entry, Fate }
import ../rules/comparison { Sector }
import ../rules/pairing { Shift }
import ./paths { Point }

pub const height = 156.0
pub const baseline = 86.0

const tallest = 48.0

pub data Block { fate: Fate, path: Text }
pub data Arrow { shaft: Text, head: Text, thickness: F64 }

// A bar's area stands for its volume, so its height is the volume for each meter of shore.
pub data Chart { blocks: List<Block>, arrows: List<Arrow>, uncompared: Text }

data Scales { across: F64, up: F64 }

pub fn Chart.new(budget: Budget, lap: Int, scale: F64) -> Chart {
  steepest =
    budget.entries.map(it => F64(it.sector.volume.abs()) / F64(it.sector.width)).max() else 0.0
  scales = Scales { across: scale, up: tallest / max(steepest, 1.0) }
  uncompared = budget.entries.filter(entry => not entry.sector.is_compared()).map(entry => {
    scales.box(entry.sector, baseline - tallest, baseline + tallest)
  })

  Chart {
    blocks: budget.entries.flat_map(entry => blocks_of(entry, scales)),
    arrows: budget.shifts
      .filter(shift => is_clear(shift, budget))
      .map(shift => arrow_for(shift, budget, F64(lap), scales)),
    uncompared: uncompared.join(""),
  }
}

fn Scales.y(self, sector: Sector, volume: Int) -> F64 {
  baseline - F64(volume) / F64(sector.width) * @up
}

fn Scales.box(self, sector: Sector, from_y: F64, to_y: F64) -> Text {
  paths.box(F64(sector.start) * @across, from_y, F64(sector.start + sector.width) * @across, to_y)
}

pub fn middle_of(sector: Sector) -> F64 { F64(sector.start) + F64(sector.width) / 2.0 }

fn blocks_of(entry: Entry, scales: Scales) -> List<Block> {
  sector = entry.sector
  paired_y = scales.y(sector, entry.paired * entry.paired_fate().sign)
  var blocks = List<Block>()
  if entry.paired > 0 {
    blocks.push(Block { fate: entry.paired_fate(), path: scales.box(sector, baseline, paired_y) })
  }

  if entry.paired < sector.volume.abs() {
    path = scales.box(sector, paired_y, scales.y(sector, sector.volume))
    blocks.push(Block { fate: entry.unpaired_fate(), path })
  }

  blocks
}

// An arrow to or from a change that could be survey error would only be clutter.
fn is_clear(shift: Shift, budget: Budget) -> Bool {
  [shift.from, shift.to].all(i => budget.entries[i].sector.is_beyond_error())
}

// An arrow takes the shorter way round, so it may end on the lap before or after its own.
fn arrow_for(shift: Shift, budget: Budget, lap: F64, scales: Scales) -> Arrow {
  (loss, gain) = (budget.entries[shift.from].sector, budget.entries[shift.to].sector)
  meters = (middle_of(gain) - middle_of(loss) + lap / 2.0).floor_mod(lap) - lap / 2.0
  start = Point { x: middle_of(loss) * scales.across, y: baseline }
  tip = Point { x: start.x + meters * scales.across, y: scales.y(gain, gain.volume) }
  largest = budget.entries.map(entry => entry.sector.volume.abs()).max() else 1
  thickness = 0.6 + 4.4 * F64(shift.volume) / F64(largest)

  size = 3.0 + thickness
  neck = Point { x: tip.x, y: tip.y - size }
  crest = max(neck.y - 18.0 - meters.abs() / lap * 220.0, -12.0)
  curve = [Point { x: start.x, y: crest }, Point { x: tip.x, y: crest }, neck]
  Arrow {
    shaft: "M{start.text()}C{curve.map(point => point.text()).join(" ")}",
    head: paths.polygon([
      tip,
      Point { ..neck, x: tip.x - size * 0.7 },
      Point { ..neck, x: tip.x + size * 0.7 },
    ]),
    thickness,
  }
}
