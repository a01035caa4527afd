// What a cross section shows of the tide mark, and of the edges where the beach drops below it.
import ../drawing/section { Plot }
import ../rules/edge { Lack, Place }
import ../rules/movement { Doubt, Move, Movement, Which }
import ../rules/units { in_meters }
import ../study
import ../tide
import ../words

pub view MoveFinding(move: Move) {
  <p class="move">
    match move {
      :inland(0) => <b>"The edge didn’t move."</b>
      :inland(tenths) => <b>"The edge moved {words.move(tenths)}."</b>
      :unknown(doubt) => "There’s no figure for the edge. {explain(doubt)}"
    }
  </p>
}

fn date_of(which: Which) -> Text {
  words.date(if which == :first { study.from.date } else { study.to.date })
}

fn explain(doubt: Doubt) -> Text {
  match doubt {
    :one_survey => "A move takes two surveys."
    :untied_between => "The two surveys’ markers aren’t tied."
    :off_datum =>
      "Heights after an untied reset aren’t tied to the datum, which the tide mark is on."
    :no_edge(which, lack) => "On {date_of(which)} {lack_text(lack)}."
    :edge_not_shared(which) =>
      "On {date_of(which)} it was outside the ground that both surveys measured."
    :rises_again(which) => "On {date_of(which)} the beach was back up to the tide mark at the other edge, and stayed up as far as it was measured."
  }
}

table lack_text(lack: Lack) -> Str {
  :missed           => "this line wasn’t surveyed"
  :all_below        => "the beach was below the tide mark wherever it was measured"
  :no_drop          => "the beach didn’t drop below the tide mark as far as it was measured"
  :drops_unmeasured => "the beach dropped below the tide mark between readings more than 10 m apart"
}

// The first edge is the larger ring, so that both show when they're at one place.
pub view EdgeMarks(plot: Plot, movement: Movement) {
  y = plot.up.pixel(tide.mark)

  <path class="tide" d={plot.level(tide.mark)}/>
  if movement.before is some(it) {
    <circle class="edge first" cx={plot.across.pixel(it.nearest_centimeter())} cy={y} r="8"/>
  }
  if movement.after is some(it) {
    <circle class="edge second" cx={plot.across.pixel(it.nearest_centimeter())} cy={y} r="5"/>
  }
}

pub view EdgeKey(movement: Movement) {
  <ul class="legend">
    <li class="tide">"Tide mark, {in_meters(tide.mark, :millimeters, :minus)} m"</li>
    if movement.before is some(it) { <li class="edge first">{edge_name(:first, it)}</li> }
    if movement.after is some(it) { <li class="edge second">{edge_name(:second, it)}</li> }
  </ul>
}

fn edge_name(which: Which, place: Place) -> Text {
  "Edge on {date_of(which)}, at {in_meters(place.nearest_centimeter(), :centimeters, :minus)} m"
}
