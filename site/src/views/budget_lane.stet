import ../drawing/bars { Chart }
import ../records
import ../study
import ../viewport
import ../words
import ./lane { Lane }

// A sector that's drawn narrower than this has no room for its figure.
const figure_width = 30.0

pub view BudgetLane() {
  live chart = Chart(study.budget, records.islet.lap(), viewport.scale)

  <Lane class="budget" height={bars.height} aria-hidden="true">
    <path class="uncompared" d={@chart.uncompared}/>
    for i, block in @chart.blocks key i {
      <path class="block" data-fate={block.fate} d={block.path}/>
    }
    for i, arrow in @chart.arrows key i {
      <path class="shaft" d={arrow.shaft} stroke-width={arrow.thickness}/>
      <path class="head" d={arrow.head}/>
    }
    for sector in study.comparison.sectors key sector.name {
      if sector.is_compared() and F64(sector.width) * viewport.scale >= figure_width {
        <text x={bars.middle_of(sector) * viewport.scale} y={bars.height - 6.0}>
          {words.signed(sector.volume)}
        </text>
      }
    }
  </Lane>
}

pub view BudgetKey() {
  <ul class="key" aria-label="Key to the bars" style.height="{bars.height}px">
    <li data-fate="shifted_in">"Shifted alongshore"</li>
    <li data-fate="left">"Left the shore"</li>
    <li data-fate="arrived">"Arrived"</li>
    <li data-fate="untraced">"Lost, untraced"</li>
    <li class="unmeasured">"Not compared"</li>
    <li class="units">"Gain or loss, m³"</li>
  </ul>
}

pub view ReachSlider() {
  <label class="reach">
    <span>"Pair losses with gains within"</span>
    <input
      type="range"
      min="0"
      max={study.longest_reach}
      step="50"
      value={study.reach}
      on.input={study.set_reach(value)}
    />
    <output>"{study.reach.with_commas()} m"</output>
  </label>
}
