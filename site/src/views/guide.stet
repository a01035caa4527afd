// Explains the page's method, for someone who has to stand behind its figures.
import icons { Icon }
import widgets/dialog
import ../rules/comparison
import ../rules/profile
import ../rules/reset
import ../rules/sheet
import ../words

const example_file = """
  line,to_next_m,bearing,date,distance_m,height_m,inland_m,higher_m
  North,120,0,,,,,
  East,95,110,,,,,
  West,130,250,,,,,
  North,,,2026-02-17,0,2.95,,
  North,,,2026-02-17,4.5,2.61,,
  North,,,2026-06-01,,,10,0.2
  """

pub view Guide() {
  var is_open = false

  <button class="ghost" on.click={@is_open = true}>"How it works"</button>
  if @is_open {
    <dialog.Sheet side={:right} class="guide" aria-label="How it works" on.close={@is_open = false}>
      <header>
        <h2>"How it works"</h2>
        <button class="ghost icon" aria-label="Close" on.click={@is_open = false}>
          <Icon name={icons.x}/>
        </button>
      </header>
      <Method/>
      <EdgesAndMoves/>
      <LostMarkers/>
      <Controls/>
      <OwnSurveys/>
      <UndoAndOtherTabs/>
      <EditingMarkers/>
    </dialog.Sheet>
  }
}

view Method() {
  <p>
    "Observers measure the beach’s height along fixed lines that run out from markers. This page cuts the shore at the first marker and lays it flat, clockwise from left to right."
  </p>
  <h3>"Volumes"</h3>
  <p>
    "Two surveys of a line are compared only over ground that both measured. The change in cross section at two neighboring lines is averaged, and multiplied by the shore between them. If either line was missed, that sector is hatched and left out."
  </p>
  <p>
    "Each sector is rounded once, to whole cubic meters, and is then shared out evenly along its length. So any stretches that adjoin add up exactly. “Give or take” allows for {comparison.survey_error_cm} cm of error over all the ground compared, and for rounding where a cursor cuts a sector, but not for what happens between the lines."
  </p>
  <p>
    "A line is short when your two surveys share some of it, but under {profile.ample_width / 100} m, and under half of the ground that the longer of them measured. Its volume still counts, and the totals name it. A stretch is “Too little measured” unless at least half of its length is in compared sectors with no short line. But short lines never hide a lasting retreat."
  </p>
  <p>
    "The rows share one scale, which is given under them. It fits the largest change at any line, and is never so fine that survey error would fill more than a fifth of a row’s upper or lower half."
  </p>
  <h3>"Shifted, or gone?"</h3>
  <p>
    "Each loss is paired with the nearest gains, as far away as the slider allows. What no gain explains has left the measured shore, perhaps for the reef flat, the lagoon or the land. If some shore in reach wasn’t compared, or has a short line, it’s called untraced instead. This is bookkeeping, and doesn’t show that the same grains moved."
  </p>
  <h3>"Swing, or retreat?"</h3>
  <p>
    "The westerlies and the trade winds push sand back and forth every year. So each of your two dates is also compared with a survey from another year, in the same season and within a calendar month of the same time of year. It’s a retreat only if those comparisons all lose more than the margin."
  </p>
  <p>
    "Each of them is then carried on from its own start, to the latest matching survey that’s after them all and covers the ground. The retreat is lasting if none can be carried on, or if any that is still loses more than its margin. It has recovered only if every one is carried on, no longer shows a loss, and has its own return. Otherwise it’s too early to say."
  </p>
  <p>
    "A swing or a recovery needs a return: a change from one survey to a later one, of any season, that’s more than their own margin. The two have to take in three quarters of your dates’ ground, in each sector of the stretch. With no return, it’s too early to say."
  </p>
  <p>
    "For a swing, the return goes the opposite way to your dates’ change, between any two of your surveys and those that they’re compared with. For a recovery, it’s a gain from the end of a same-season comparison to the later survey that carries it on. A stretch that’s level as a whole is a swing when its parts are. If it’s steady, the card says how much of it may still be down, which is where the band has “Too early to say” or “Seasons disagree”."
  </p>
}

view EdgesAndMoves() {
  <h3>"How far has the beach moved?"</h3>
  <p>
    "The tide mark is one height on the datum, for every line, from −20 to 20 m, kept to the millimeter. It starts at 2 m, and you can change it in any cross section. This browser remembers it, but it isn’t in the download, and Undo leaves it alone. It never changes a reading, a volume, a margin or a verdict."
  </p>
  <p>
    "A survey’s edge is where its beach, going seaward, drops below the tide mark, taking the slope between readings as straight. A beach that’s just at the mark isn’t below it. If it drops below more than once, the edge is the place farthest out. A line’s move is how far its edge went from your first date to your second, to the nearest tenth of a meter, with halves away from zero."
  </p>
  <p>
    "The totals name the line whose edge went farthest inland, among the lines of the sectors that the stretch touches. Moves that read the same go to the line that’s first in the list of markers. They always name the lines that have no figure: the first five, in the markers’ order, and a count of any more. They then speak only for the lines that have one, since a beach that’s been washed out has none, and may have gone back farthest of all. Each line’s cross section says why it has no figure."
  </p>
  <p>
    "There’s no figure unless both surveys have an edge, on ground that both measured. So there’s none if the farthest drop is between readings more than 10 m apart. There’s none if the survey with the inner edge is back up to the mark at the outer one, since it must drop again past the end of the line. And there’s none across an untied reset or after one, since those heights aren’t tied to the datum."
  </p>
}

view LostMarkers() {
  <h3>"A marker that’s lost and set again"</h3>
  <p>
    "Record it as a reset, from the Islet menu or the line’s cross section. A reset applies to that line’s surveys on or after its date, and gives two numbers, relative to the marker before it. Inland is meters back along the line, from −100 to 100, and is taken off each distance. Higher is meters from −5 to 5, and is added to each height, so give 0 if your heights are already on the datum. Resets add up in date order, and a line may have {reset.most_resets}, each on its own date."
  </p>
  <p>
    "Every figure, verdict and drawing uses the corrected readings. The readings form and the download keep them as you typed them. A cross section measures from the marker in use on your second date. The totals name the lines that were reset between your dates, and a diamond on the strip marks the first survey that each reset applies to."
  </p>
  <p>
    "If the old marker went before you could measure from it, the reset is untied. Surveys on opposite sides of it share no ground on that line, as if it were missed, and a cross section leaves out those that aren’t tied to its marker. Surveys on the same side compare as usual, but those after it have no edge."
  </p>
}

view Controls() {
  <h3>"Getting around"</h3>
  <ul>
    <li>
      "Drag the strip, or the dot on the map, to go round. Pinch, or hold Ctrl and scroll, to zoom."
    </li>
    <li>"Click a bar or a verdict to put the cursors round it."</li>
    <li>
      "Click a survey’s row to open the nearest line’s cross section, which never changes your record. A tap does just what a click does."
    </li>
    <li>"The arrow keys move a cursor from marker to marker, or by a meter with Shift."</li>
  </ul>
}

view OwnSurveys() {
  <h3>"Your own surveys"</h3>
  <p>
    "Choose Islet, then Start a new islet, or open a CSV file like this one. A file with no markers adds its readings and resets to the islet that’s open. The page asks before it takes a date that’s after today. Everything stays in this browser, so download a copy to keep."
  </p>
  <pre>{example_file}</pre>
  <p>
    "Its last row is a reset, with a date, inland_m and higher_m. That row can’t also be a reading. For an untied reset, put “unknown” in both of those columns. The page asks before a file replaces a different reset, and a file with a bad one changes nothing."
  </p>
  <p>
    "If every line has a row that sets out its marker and is neither a reading nor a reset, as here, those rows give the markers’ clockwise order. Otherwise it comes from the first survey in the file that has every line, in the order that its rows first name them. If no survey has every line, the file is refused until you add a row for each marker."
  </p>
  <p>
    "The page reads the columns {words.list(sheet.columns)}. It ignores any others, and opens the file all the same. When a file is opened, or refused for what’s in its rows, a message names each ignored column that has anything in it, and stays until you dismiss it."
  </p>
}

view UndoAndOtherTabs() {
  <p>
    "Undo and Redo keep what another tab has saved, and are turned off once this tab shows that work. If the browser has refused a change, and another tab has saved since, this tab won’t store its changes over that work. Download them if you want to keep them, and then reload."
  </p>
}

view EditingMarkers() {
  <p>
    "When you edit the markers, readings and resets go by their line’s name. To mend a name and keep them, give its row a name that isn’t in use, and don’t add or remove rows. The form first says which lines would be renamed, and whose readings would be removed or moved along the shore. A line that’s removed takes its resets with it."
  </p>
}
