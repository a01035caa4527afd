# An Islet’s Shore Unrolled

Repeated beach surveys round an islet, laid out as one endless strip that separates sand shifted along the shore from sand that has left it. It runs in the browser with no server. It's written in Stet, whose pages are experimental, and has only been tried in Chromium.

    stet run --watch    # serves it at http://127.0.0.1:8080
    stet release        # writes the site to site/dist

## Using it

The page opens on a made-up islet. Nothing in it is a real measurement.

- **Drag the strip** to go round the islet. Each survey is a row, and *from* and *to* beside the rows choose the two dates.
- **Drag along the strip's top,** or move either cursor, to total a stretch and get a verdict on it.
- **Click a line's name,** or a survey's row near it, to open it as a cross section, and see how many meters its beach has moved. A tap does just what a click does, and never also presses what opens under the finger. Nor does the second half of a double tap, within half a second.
- **For your own surveys,** choose *Islet*, *Start a new islet*, and then *Enter readings*. Or open a CSV file, whose columns are shown in *How it works*. The browser keeps one islet, and *Download as CSV* makes a copy.

The page asks before it drops anything that was typed, and warns if saving a form would replace another tab's work. It also asks before it saves readings or a reset, or opens a file, with a date after today by the device's clock, and names the latest such date. If the browser refuses to store a change, the page says so until one is stored, and asks before it's left.

Undo and Redo keep what another tab has saved, and are turned off once this tab shows that work. A tab that holds refused changes goes on showing them, and can't store anything after another tab has saved. They can be downloaded, or undone one by one. The tab shows the other's work after a reload, or once it's back at the islet that it last had stored, and they then can't be redone.

## Opening a file

A row that has `to_next_m` sets out a marker, and may be a reading or a reset too. The markers' clockwise order comes from the first of these that applies. An islet that's already saved keeps its order.
1. If every line has a row that sets out its marker and is neither a reading nor a reset, those rows give the order.
2. Otherwise it's the order in which a survey's readings first name the lines. That's the first survey that has every line, going by where each survey begins in the file, and not by its date.
3. If no survey has every line, the file is refused, with the advice to add a row for each marker, in clockwise order.

The page reads the columns `line`, `to_next_m`, `bearing`, `date`, `distance_m`, `height_m`, `inland_m` and `higher_m`, and ignores any others. When a file is opened, or refused for what's in its rows, a message names each ignored column that has anything in it, and lists the ones that are read. It stays until it's dismissed. A column with no heading is named by its number. An ignored column is no reason to refuse a file, though no two columns may have the same heading.

## When a marker is lost and set again

A *reset* belongs to one line, and applies to that line's surveys on or after its date. A line may have 20, each on its own date. It gives two numbers, relative to the marker before it, and resets add up in date order.
- *Inland* is meters back along the line, from −100 to 100, kept to the centimeter. It's taken off each distance.
- *Higher* is meters from −5 to 5, kept to the millimeter. It's added to each height, so it's 0 if the heights are already on the datum.
- If the old marker went before anyone could measure from it, the reset is *untied*, and both are unknown. Surveys on opposite sides of it share no ground on that line, as if the line were missed. Those on the same side compare as usual, though those after it have no edge.

Every figure, verdict and drawing uses the corrected readings. The readings form's text and the download keep them as typed, and the limits on readings apply as typed.

- **Entering.** Add, change and remove resets from the *Islet* menu, or a line's cross section. The form first says how many of the line's surveys the reset applies to, and each change is one Undo. A renamed line keeps its resets, and removing a line warns that they go too. Removing readings leaves them.
- **Showing.** The totals name each line that was reset between the chosen dates, in the sectors that the stretch touches, and say which are untied. The strip marks each reset at the first row that it applies to. A cross section lists the line's resets, measures from the marker in use on the second date, and says which surveys it leaves out for not being tied to that marker. The readings form says when its date's marker was set, and its preview measures from that marker, over a survey that's tied to it.
- **Files.** A reset is a row with `line`, `date`, `inland_m` and `higher_m`, the last two both `unknown` if it's untied. That row can't also be a reading. A file with no markers adds its resets to the open islet, and asks before it replaces a different one for that line and date. A file with a bad reset, or two that differ for one line and date, changes nothing.

## How far the beach has moved

The *tide mark* is one height on the datum, for every line, from −20 to 20 m, kept to the millimeter. It starts at 2 m. Change it in any cross section, which draws it as a level line. An entry is taken at Enter or on leaving the field, and Escape cancels it. A bad one is refused with the reason, and the last good one stands. The browser remembers the mark. It isn't in the download, and isn't an Undo step.

A survey's *edge* on a line is where its beach, going seaward, drops below the tide mark, taking the slope between readings as straight. A beach that's just at the mark isn't below it. If it drops below more than once, the edge is the place farthest out. A line's *move* is how far its edge went from the first chosen date to the second, to the nearest tenth of a meter, with halves away from zero.

- **The cross section** marks both edges, and says how far the edge moved inland or seaward, or else why there's no figure.
- **The totals** name the line whose edge went farthest inland, among the lines of the sectors that the stretch touches. Moves that read the same go to the line that's first in the list of markers. If there are figures and none is inland, they say so. They always name those lines that have no figure: the first five, in the markers' order, and a count of any more. They then speak only for the others, as in “Of the 2 lines with a figure, none went inland”, and say nothing of going inland if there are no others.

A line has no figure if either survey missed it or never drops below the mark, or if an untied reset lies between the two. Nor has it one in these four cases, where a figure would break a rule below or mislead.
1. The farthest drop is between readings more than 10 m apart, where the ground counts as unmeasured.
2. An edge isn't on ground that both surveys measured. Otherwise a bar that only one of them reached would read as a move.
3. Both surveys are after an untied reset. Its height is unknown, so the tide mark can't be placed on their beaches. The page can't tell if their heights were typed on the datum anyway.
4. The survey with the inner edge is back at or above the mark at the other's edge, and stays so to its last reading. Its beach must drop again beyond the end of the line, so a beach that had only built out would read as having gone inland.

## The rules that it keeps

The proofs are about the code in site/src/rules, which takes the islet's record and works out the figures and verdicts. They hold whenever that code gives an answer, and say nothing of how long it takes. **Everything that's typed, read from a file, saved or drawn is only tested,** and so is passing the right values between that code and the screen.

These words are used below.
- A *sector* is the shore from one line to the next, and a *stretch* is the shore between the cursors. The *seam* is at the first marker, where the strip joins up.
- The *chosen dates* are *from* and *to*.
- The *margin* is the “give or take” for survey error. A change within it is *level*.
- The *card* gives the stretch's verdict. The strip's *band* and the map give each sector's.

**Surveys are compared only over ground that both measured.**
- Proved: a line is compared over exactly the ground that both surveys measured, with none counted twice. Its change is the area between their corrected beaches on that ground. So a beach that's nowhere lower there shows no loss.
- Proved: a height between two readings is kept to the millimeter, and comes from both of them, even if the other survey stopped short of one.
- Proved: a sector's volume is the mean of its two lines' changes times its width, to the nearest cubic meter. It's left out just when one of those lines has no shared ground.

**Setting a marker again makes no sand come or go.**
- Proved: a survey is corrected by the sum of its line's tied resets up to its date. The same ground gives the same volumes and margins, whichever tied marker it was read from.
- Proved: a line isn't compared across an untied reset, and the sectors on both sides of it are left out.
- Proved: adding, changing or removing a reset never alters a typed reading. Nor does it alter a sector's volume between two surveys that are both before it, or both after it. If its date is changed, that has to hold of both dates.
- Proved: the totals name just the lines that were reset between the dates, of the sectors that the stretch touches.
- Only tested: that verdicts and moves are the same from any tied marker, and that nothing depends on where an untied marker was set.

**Short lines alone give no comfort.** A line is *short* when the chosen surveys share some of it, but under 20 m, and under half of the ground that the longer of the two measured. Its volume, margin and pairing are as any other line's.
- Proved: a line is short just by that rule, and the totals name just the short lines of the sectors that the stretch touches.
- Proved: a stretch or a sector is “Too little measured” unless at least half of its length is in compared sectors with no short line. If it has that half, short lines don't change its verdict as a whole.
- Proved: the one exception is a lasting retreat, which short lines never hide.

**A move is the distance between two measured edges, and is the same in the totals and the cross section.** It says nothing about the rest of the beach. An edge can go seaward on a line that lost sand, and the line that went back farthest may have no figure.
- Proved: a survey has an edge just when its farthest drop below the mark is on measured ground. The edge is exactly where that slope passes the mark.
- Proved: a move is the distance between the edges of two surveys' corrected readings, rounded once. There's a figure just when both edges are on ground that both measured, the survey with the inner edge is below the mark at the outer one, and no untied reset applies to either.
- Proved: an edge is only said to have gone inland if the later survey found the beach below the mark at its old place. It's only said to have gone seaward if the earlier survey found that at its new place.
- Proved: of the lines that have a figure, in the sectors that the stretch touches, the totals name the first with the largest move inland. They name none just when none of those went inland. They rightly count the lines with a figure, and have just the rest as the lines with none, in the markers' order.
- Only tested: that the totals and the cross section are given the same moves, which reason is given for no figure, and the totals' wording, with its limit of five names.
- Only tested: that the tide mark never changes a reading, a volume, a margin or a verdict.

**The whole-number volumes of adjoining stretches add up exactly, even across the seam.**
- Proved: that holds for the net volume, and for each kind of loss and gain. On any stretch, those kinds make up the net volume, and so do the ledger's rows.
- Proved: the sectors lie end to end round the shore, and a full lap, from any start, is the sum of them all.
- Proved: part of a sector gets its fair share of the net volume, to within a cubic meter. That it gets its fair share of each kind is only tested.

**Retreat is called lasting only after comparing the same season in different years.** A verdict rests on up to two *checks*, each of which compares a chosen survey with a *matching* one from another year. A comparison *covers* a stretch if, in every sector, it takes in three quarters of the ground that the chosen dates share. A check's *follow-up* compares the check's first survey with the latest matching one that covers the stretch, if that's later than every check.
- Proved: two dates match just when the season has come round again, and their months are the same or neighbors. That includes January and December of one year.
- Proved: a stretch or a sector is called lasting only if two matching surveys show it losing more than its margin. The band and the map show each sector's own verdict, and go round the islet once.
- Proved: for a retreat, a swing or “Steady”, each check covers the stretch, and together they reach both chosen dates.
- Proved: in a retreat, every check lost more than its margin, and no follow-up is overlooked. It's lasting just when there's no follow-up, or a follow-up still loses more than its margin.
- Proved: in a swing or “Steady”, no check lost more than its margin.
- Proved: a retreat isn't missed if every matching pair that covers the stretch shows it, one of them runs from the first date to the second or beyond, and half of the stretch was compared.
- Proved: where enough was measured and the checks reach both dates, a stretch as a whole is steady just when the checks and the chosen dates are all level. It's a year-on-year gain just when every check gained more than its margin.
- Proved: the margin is 3 cm over the ground compared, and at most 3 m³ more. If no sector of a stretch lost more than 3 cm, the stretch hasn't lost more than its margin, wherever the cursors are.
- Only tested: which matching pairs become the checks, and adding up the ground that two comparisons have in common. So the three quarters above rests on tests.

**Sand is said to come back only when the surveys show a return.** That's a change from one survey to a later one, of any season, that covers the stretch and is more than its own margin. Without one, it's “Too early to say”.
- A swing's return goes the opposite way to the chosen dates' change. It's between any two of the chosen surveys and the checks' surveys.
- A recovery's return is a gain, from the end of a check to the end of its follow-up.
- Proved: a stretch is called a swing, or recovered, only if the surveys show both a loss and a gain beyond their margins, on that stretch or in one sector that it touches. On the band and the map, each such sector shows both by itself.
- Proved: where enough was measured, a retreat has recovered just when every check has a return, and a follow-up that shows no loss. If it's neither recovered nor lasting, the card names just the checks that have no return.
- Proved: where enough was measured and level checks reach both dates, a change beyond the margin is a swing just when there's a return. No return is overlooked.
- Proved: a stretch that's steady as a whole is called a swing just when some of its sectors are swings, and the rest are steady.
- Only tested: listing the surveys that a swing's return may be between, and that a stretch that's steady as a whole is “Too early to say” when its sectors lack only their returns.

**Losses are paired with neighboring gains.** The slider sets the *reach*, which is how much shore may lie between the two, by the shorter way round.
- Proved: sand is only paired from a loss to a gain within reach. No sector gives more than it lost or takes more than it gained, and every cubic meter is either paired or unpaired. Round the islet, what's lost to neighbors is what's gained from them.
- Proved: no loss stays unpaired while an unpaired gain is in its reach. No pairing passes over an unpaired loss or gain that's nearer, or as near and larger.
- Proved: an unpaired loss has “Left the shore” just when its sector and all the shore in reach were compared, with no short line. Otherwise it's “Lost, untraced”.
- Proved: a stretch's total of each kind has all of that kind from the sectors that it holds whole, between none and all from those that it cuts, and no other sand.
- Only tested: that pairs are made nearest first, then by the larger loss, and then by the larger gain, though they're proved to be listed in that order. It's also only tested that moving the seam changes nothing.

**Editing the markers never drops or moves a reading without saying so first.** If an edit keeps the number of rows, a row whose old name is gone, and whose new name wasn't in use, is renamed and keeps its readings. Otherwise readings go by their line's name.
- Proved: after an edit, each line's readings are still in their survey, at the same distance from the first marker, unless that line is listed as dropped or as moved. A line that's only listed as moved keeps its readings.
- Proved: a line's resets stay with its readings, unless they're listed as removed.
- Only tested: which rows are renamed, and that no line is listed needlessly.

**A survey that missed a line never changes the markers' order.**
- Only tested: this, and the whole rule for a file's order, on random mixes of marker, reading and reset rows.

**Opening a cross section never changes the record.**
- Only tested: that a tap does what a click does and stores nothing, wherever the strip is in the window. Touch was emulated, and hasn't been tried on a real phone.

**Undo and Redo never drop another tab's saved work.**
- Only tested: this, on random runs of saves, refused saves, Undo and Redo in two tabs. A browser has no lock on its storage, so two saves within a few milliseconds may still lose one.

**Checked as it runs,** where it isn't proved: a line's readings are in order of distance, surveys and resets are in order of date, a line has at most 20 resets, the lines' names differ, and each distance, height and bearing is within its limits. A saved islet that breaks one of these is set aside.

Other edits to the record are only tested, and so is the question about dates after today. The page's tests read figures and drawings back from small islets that can be worked by hand. They can't see colors, so the verdicts' colors are only checked in the style sheets.

## Choices and limits

- Ground between two readings more than 10 m apart counts as unmeasured. Corrected heights are above one fixed datum, and the cross section and the preview both draw them so.
- A sector's volume is the mean of the changes in its two end sections, times the shore between them. It's rounded once, and then spread evenly along the sector.
- The margin is 3 cm of height over the ground compared, and a cubic meter of rounding for each sector that a cursor cuts. It doesn't allow for what happens between lines. Arrows to or from a change within the margin aren't drawn, though that sand is counted.
- The seasons are November to April and May to October. Two surveys match if they're also within a calendar month of the same time of year. So January and the next December match, while December and the next January don't.
- A same-season comparison counts only if it covers, in each sector of the stretch, three quarters of the very ground that the chosen dates share. It keeps its own ground and margin, even where it covers more. There's no verdict if the chosen dates cover less than half of the stretch's length.
- A stretch that's level as a whole is a swing if its sectors are all swings or steady, and some are swings. If it would be one but for a sector's missing return, it's “Too early to say”, and not “Steady”. With any other part, even one that's too little measured, it's “Steady”. That card says how many meters the band gives as in lasting retreat, and how many as “Too early to say” or “Seasons disagree”, which may still be down.
- Pairing goes nearest and largest first, though another pairing might explain more. Sectors of −100, +110, −110 and +100 m³, whose ends are out of each other's reach, show 100 as having left. Exact ties go by the lines' names, so renaming a line can change which of two equal sectors is paired, though never a net volume or a verdict.
- Pairing is bookkeeping, and doesn't show that the same grains moved. “Left the shore” means that it left the measured beach, which includes going past the end of a line.
- A reset is marked on the first row, from its date on, that has readings of its line, and isn't marked until there is one. An untied reset adds nothing to the sums, so heights after it are right only against each other, unless they were typed on the datum.
- A move has no margin, and a short line's counts as any other's. The cross section gives each edge's place to the centimeter, and its heights reach as far as the tide mark. The mark stays as it is when another islet is opened.
- The strip shortens a name that has no room, and the map one of over six letters, to the words and numbers that tell it from the others. So “Fogafale 12” is “…12” among other Fogafales. A name that would still cover another is left off the map, and shows on the strip only when it's pointed at or has the focus. The ledger gives names in full.
- The rows share one scale, which their key gives. Half a row is the largest change at any line, or 15 cm over the widest ground compared if that's more, rounded up to a whole m².
- A narrow “Too little measured” part of the band reads “Too little”, or “No data” if none of it was compared.
- A survey is one date. An islet has 3 to 100 lines, and a year is from 1900 to 2200.
- Readings and resets may be added to the sample. Its download opens again without the “Made-up data” badge.
- A browser that crashes may lose the last minute's saves, and Undo doesn't outlast a reload. A tab that still has the page from before resets ignores them, and drops them if it saves. A saved islet that can't be read stays set aside, and the page can't bring it back.
- A typed number can't have a comma in it. A row that's separated only by bare commas is cut at each one, so `North,1,200` is 1 m on a bearing of 200.
- A file may have up to 210,000 readings, which is more than a browser stores. If it sets out markers, every line that it names needs a `to_next_m`.

## The code

site/src/rules has the rules and their claims, with the longer proofs in its proofs folder. site/src/drawing turns their answers into shapes, and site/src/views has the markup. The state is in records.stet, tide.stet, study.stet and viewport.stet.

    stet prove --thorough
    stet test --thorough --scripts

The page uses Stet's look, data table, gestures, undo, uploads, icons, dialogs, menus, toasts and tooltips. It leaves out these parts:
- extra/zoomable is for a picture with edges, and the strip has none.
- widgets/range_slider keeps its low thumb before its high one, so it can't select across the seam.
- extra/data_table's grid edits rows that already exist. Readings are typed or pasted as a run of any length, so they go in a text box.
- widgets/shortcuts is for keys that work across a page, and each key here belongs to the control that has the focus.
