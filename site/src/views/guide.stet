// Explains the page's method, for someone who has to stand behind its figures.
import icons { Icon }
import widgets/dialog
import ../rules/comparison
import ../rules/profile

const example_file = """
  line,to_next_m,bearing,date,distance_m,height_m
  North,120,0,,,
  East,95,110,,,
  West,130,250,,,
  North,,,2026-02-17,0,2.95
  North,,,2026-02-17,4.5,2.61
  """

pub view Guide() {
  var is_open = false

  <button class="ghost" on.click={@is_open = true}>"How it works"</button>
  if @is_open {
    <dialog.Sheet side={:right} class="guide" aria-label="How it works" on.close={@is_open = false}>
      <header>
        <h2>"How it works"</h2>
        <button class="ghost icon" aria-label="Close" on.click={@is_open = false}>
          <Icon name={icons.x}/>
        </button>
      </header>
      <Method/>
      <Controls/>
    </dialog.Sheet>
  }
}

view Method() {
  <p>
    "Observers measure the beach’s height along fixed lines that run out from markers. This page cuts the shore at the first marker and lays it flat, clockwise from left to right."
  </p>
  <h3>"Volumes"</h3>
  <p>
    "Two surveys of a line are compared only over ground that both measured. The change in cross section at two neighboring lines is averaged, and multiplied by the shore between them. If either line was missed, that sector is hatched and left out."
  </p>
  <p>
    "Each sector is rounded once, to whole cubic meters, and is then shared out evenly along its length. So any stretches that adjoin add up exactly. “Give or take” allows for {comparison.survey_error_cm} cm of error over all the ground compared, and for rounding where a cursor cuts a sector, but not for what happens between the lines."
  </p>
  <p>
    "A line is short when your two surveys share some of it, but under {profile.ample_width / 100} m, and under half of the ground that the longer of them measured. Its volume still counts, and the totals name it. A stretch is “Too little measured” unless at least half of its length is in compared sectors with no short line. But short lines never hide a lasting retreat."
  </p>
  <h3>"Shifted, or gone?"</h3>
  <p>
    "Each loss is paired with the nearest gains, as far away as the slider allows. What no gain explains has left the measured shore, perhaps for the reef flat, the lagoon or the land. If some shore in reach wasn’t compared, or has a short line, it’s called untraced instead. This is bookkeeping, and doesn’t show that the same grains moved."
  </p>
  <h3>"Swing, or retreat?"</h3>
  <p>
    "The westerlies and the trade winds push sand back and forth every year. So each of your two dates is also compared with a survey from another year, in the same season and within a calendar month of the same time of year. It’s a retreat only if those comparisons all lose more than the margin."
  </p>
  <p>
    "Each of them is then carried on from its own start, to the latest matching survey that’s after them all and covers the ground. The retreat is lasting if none can be carried on, or if any that is still loses more than its margin. It has recovered only if every one is carried on, no longer shows a loss, and has its own return. Otherwise it’s too early to say."
  </p>
  <p>
    "A swing or a recovery needs a return: a change from one survey to a later one, of any season, that’s more than their own margin. The two have to take in three quarters of your dates’ ground, in each sector of the stretch. With no return, it’s too early to say."
  </p>
  <p>
    "For a swing, the return goes the opposite way to your dates’ change, between any two of your surveys and those that they’re compared with. For a recovery, it’s a gain from the end of a same-season comparison to the later survey that carries it on. A stretch that’s level as a whole is a swing when its parts are. If it’s steady, the card says how much of it may still be down, which is where the band has “Too early to say” or “Seasons disagree”."
  </p>
}

view Controls() {
  <h3>"Getting around"</h3>
  <ul>
    <li>
      "Drag the strip, or the dot on the map, to go round. Pinch, or hold Ctrl and scroll, to zoom."
    </li>
    <li>"Click a bar or a verdict to put the cursors round it."</li>
    <li>"The arrow keys move a cursor from marker to marker, or by a meter with Shift."</li>
  </ul>
  <h3>"Your own surveys"</h3>
  <p>
    "Choose Islet, then Start a new islet, or open a CSV file like this one. A file with no markers adds its readings to the islet that’s open. The page asks before it takes a date that’s after today. Everything stays in this browser, so download a copy to keep."
  </p>
  <pre>{example_file}</pre>
  <p>
    "When you edit the markers, readings go by their line’s name. To mend a name and keep its readings, give its row a name that isn’t in use, and don’t add or remove rows. The form first says which lines would be renamed, and whose readings would be removed or moved along the shore."
  </p>
}
