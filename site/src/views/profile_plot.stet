// The parts of a cross section that the readings form draws too.
import ../drawing/section { Plot }
import ../rules/profile { Profile }
import ../rules/units { in_meters }
import ../words

pub view Trace(plot: Plot, profile: Profile, is_dashed: Bool = false) {
  <g class.dashed={is_dashed}>
    <path class="surface" d={plot.surface(profile)}/>
    for reading in profile.readings key reading.distance {
      at = plot.point(reading)
      <circle cx={at.x} cy={at.y} r="2.6"/>
    }
  </g>
}

pub view Grid(plot: Plot) {
  for tick in plot.up.ticks() {
    y = plot.up.pixel(tick)
    <line x1={plot.across.from_pixel} x2={plot.across.to_pixel} y1={y} y2={y}/>
    <text class="up" x={plot.across.from_pixel - 8.0} y={y + 4.0}>
      "{in_meters(tick, :millimeters, :hyphen)} m"
    </text>
  }
  for tick in plot.across.ticks() {
    <text class="across" x={plot.across.pixel(tick)} y={section.height - 8.0}>
      "{in_meters(tick, :centimeters, :hyphen)} m"
    </text>
  }
}
