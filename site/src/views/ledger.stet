// The stretch cut at its markers, so that anyone can add it up by hand.
import fields
import extra/data_table
import ../records
import ../rules/stretch { Stretch }
import ../study
import ../words

// The volumes are none for a piece that wasn't compared.
data Piece {
  order: Int,
  name: Text,
  meters: Int,
  shifted: Int?,
  left: Int?,
  untraced: Int?,
  arrived: Int?,
  net: Int?,
}

Piece is fields.Fields

fn piece_for(order: Int, stretch: Stretch) -> Piece {
  is_compared = study.comparison.meters_compared(stretch) > 0
  budget = study.budget
  Piece {
    order,
    name: words.stretch_name(records.islet, stretch),
    meters: stretch.length,
    shifted: only_if(
      is_compared,
      budget.total(:shifted_in, stretch) - budget.total(:shifted_out, stretch),
    ),
    left: only_if(is_compared, -budget.total(:left, stretch)),
    untraced: only_if(is_compared, -budget.total(:untraced, stretch)),
    arrived: only_if(is_compared, budget.total(:arrived, stretch)),
    net: only_if(is_compared, study.comparison.volume(stretch)),
  }
}

fn only_if(is_known: Bool, volume: Int) -> Int? {
  if is_known { volume } else { none }
}

// With Untraced, these come to the width that style.css keeps for the ledger.
fn columns(has_untraced: Bool) -> List<data_table.Column> {
  var all: List<data_table.Column> = [
    data_table.column("name", "Shore", sortable: false, width: 132, cell_class: "wrap"),
    data_table.column("net", "Net", width: 80, numeric: true),
    figure_column("shifted", "Shifted"),
    figure_column("left", "Left"),
  ]
  if has_untraced { all.push(figure_column("untraced", "Untraced")) }
  all + [figure_column("arrived", "Arrived"), figure_column("meters", "Length, m")]
}

fn figure_column(field: Str, label: Str) -> data_table.Column {
  data_table.column(field, label, sortable: false, width: 80, numeric: true)
}

fn cell_text(piece: Piece, field: Str) -> Text {
  volume = match field {
    "name" => return piece.name
    "meters" => return piece.meters.with_commas()
    "shifted" => piece.shifted
    "left" => piece.left
    "untraced" => piece.untraced
    "arrived" => piece.arrived
    else => piece.net
  }

  volume.map(it => words.signed(it)) else "no data"
}

pub view Ledger() {
  live stretches = study.stretch.cut_at(records.islet.positions())
  live pieces = List.filled_by(@stretches.size, i => piece_for(i, @stretches[i]))
  live shown = columns(study.budget.total(:untraced, study.stretch) > 0)
  live table = data_table.table(@pieces, piece => "{piece.order}", @shown, is_paged: false)
  live nets = @pieces.filter_map(piece => piece.net)

  <section class="panel ledger" aria-label="Ledger">
    <h2>"Line by line"</h2>
    <p class="caption">"The stretch cut at its markers, in whole m³. The pieces add up exactly."</p>
    <data_table.Table table={@table} label="Pieces of the stretch" class="pieces" cards={false}>
      view cell(piece, field) { {cell_text(piece, field)} }
    </data_table.Table>
    if not @nets.is_empty() {
      <p class="ledger-sum">"Together: " <b>"{words.signed(@nets.sum())} m³"</b></p>
    }
  </section>
}
