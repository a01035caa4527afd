# An Islet’s Shore Unrolled

This page is for people who survey the beach round a small island, and want to know whether its sand has only shifted along the shore or has left it. They measure heights along fixed lines that run out from markers, and repeat that over the years. The page lays the shore out as one endless strip, with a row for each survey. For any stretch and any two dates, it gives the sand that was lost or gained, and a verdict that tells a seasonal swing from a lasting retreat.

It runs in the browser with no server. It's written in Stet, whose pages are experimental, and has only been tried in Chromium.

## Get a first verdict

Start the page with `stet run --watch`, and go to http://127.0.0.1:8080. It opens on a made-up islet. Save this as Example.csv:

```csv
line,to_next_m,date,distance_m,height_m
A,100,,,
B,100,,,
C,100,,,
A,,2020-02-12,0,2.5
A,,2020-02-12,10,1.5
B,,2020-02-12,0,2.5
B,,2020-02-12,10,1.5
C,,2020-02-12,0,2.5
C,,2020-02-12,10,1.5
A,,2021-02-12,0,2.5
A,,2021-02-12,10,1.5
B,,2021-02-12,0,2.3
B,,2021-02-12,10,1.3
C,,2021-02-12,0,2.5
C,,2021-02-12,10,1.5
```

The first three rows under the headings set out markers A, B and C, clockwise and 100 m apart. Each other row is a reading, which is a height at some distance out from a marker. In the second year, B's beach is 20 cm lower.

1. Click **Open CSV**, and choose the file. The page compares the two surveys, and selects the shore from A to C, where the loss is.
2. Click **Whole shore**. The volume is **−200 m³**, the margin is **give or take 90**, and the verdict is **Lasting retreat**.
3. Click **B** on the strip to open its cross section, which says **The edge moved 2.0 m inland.**

B lost 2 m² of cross section, and its neighbors lost none. That averages 1 m² along the 100 m on each side of it, which makes 200 m³. The margin allows for 3 cm of survey error over the 3,000 m² that were compared. The loss is more than that, between two Februaries, so the seasons can't explain it.

With more surveys, *from* and *to* beside the rows choose the two dates. Drag the strip to go round the islet, and drag along its top, or move either cursor, to choose a stretch. To type your own surveys, choose *Islet*, *Start a new islet*, and then *Enter readings*. The browser keeps one islet, and *Download as CSV* makes a copy.

## What's proved, and what's only tested

These are proved, for every islet:
- Surveys are compared only over ground that both measured.
- The whole-number volumes of adjoining stretches add up exactly, even where the strip joins up.
- A retreat is called lasting only after comparing the same season in different years.
- Sand is said to come back only if the surveys show both a loss and a gain.
- Pairing losses with gains makes no sand come or go, and nor does setting a marker again a known way from the old one.

The proofs are about the code that works out figures and verdicts from the islet's record. They hold whenever that code gives an answer, and say nothing of how long it takes. **Everything that's typed, read from a file, saved or drawn is only tested,** and so is passing the right values between that code and the screen. So are a few steps of the rules below, such as choosing which years to compare.

## The rules

A *sector* is the shore from one line to the next, and a *stretch* is the shore between the cursors. The *seam* is at the first marker, where the strip joins up. The *chosen dates* are *from* and *to*. The *card* gives the stretch's verdict, and the strip's *band* and the map give each sector's.

### Ground and volumes

- Proved: a line is compared over exactly the ground that both surveys measured, with none counted twice. Ground between readings more than 10 m apart is unmeasured. The line's change is the area between the two corrected beaches, so one that's nowhere lower shows no loss.
- Proved: a height between two readings is kept to the millimeter, and comes from both, even if the other survey stopped short of one.
- Proved: a sector's volume is the mean of its two lines' changes times its width, rounded once to the nearest cubic meter. It's left out just when one of those lines has no shared ground.
- Proved: the sectors lie end to end round the shore, and a full lap, from any start, is the sum of them all. Part of a sector gets its fair share of the volume, to within a cubic meter.
- Proved: adjoining stretches add up exactly, even across the seam, in their net volume and in each kind of loss and gain. Those kinds make up the net volume, and so do the ledger's rows.
- Only tested: part of a sector gets its fair share of each kind.

### The margin, and short lines

The *margin* is the “give or take” for survey error, and a change within it is *level*.
- Proved: the margin is 3 cm over the ground compared, and at most 3 m³ more. If no sector of a stretch lost more than 3 cm, the stretch hasn't lost more than its margin, wherever the cursors are.
- Only tested: that extra is a cubic meter of rounding for each sector that a cursor cuts.
- Proved: a line is *short* just when the chosen surveys share some of it, but under 20 m, and under half of the ground that the longer of the two measured. Its volume still counts. The totals name just the short lines of the sectors that the stretch touches.
- Proved: a stretch or a sector is “Too little measured” unless at least half of its length is in compared sectors with no short line. If it has that half, short lines don't change its verdict as a whole. The one exception is a lasting retreat, which only needs half to be compared, so short lines never hide it.

### Verdicts

A verdict rests on up to two *checks*, each of which compares a chosen survey with a matching one from another year.
- Proved: the seasons are November to April and May to October. Two dates *match* just when the season has come round again, and their months are the same or neighbors. So January and the next December match, while December and the next January don't.
- Proved: each check *covers* the stretch, which means that in every sector it takes in three quarters of the very ground that the chosen dates share. It keeps its own ground and margin, even where it takes in more.
- Only tested: adding up the ground that two comparisons have in common, on which those three quarters rest, and which matching pairs become the checks.
- Proved: the band and the map show each sector's own verdict, and go round the islet once.

A check's *follow-up* compares its first survey with the latest matching one that covers the stretch, if that's later than every check. A *return* is a change from one survey to a later one, of any season, that covers the stretch and is more than its own margin. Where enough was measured, a stretch as a whole is judged like this:
- Proved: it's “Too early to say” unless the checks together reach both chosen dates.
- Proved: if every check lost more than its margin, it's a “Lasting retreat” just when there's no follow-up, or one still loses more than its margin. Otherwise it's “Retreat, since recovered” just when each check has a return, which is a gain from its end to the end of its follow-up. If not, it's “Too early to say”, and the card names just the checks that have no return.
- Proved: it's a “Year-on-year gain” just when every check gained more than its margin.
- Proved: if every check is level, it's “Steady” just when the chosen dates are level too. Otherwise it's a “Seasonal swing” just when a return goes the opposite way to their change, between any two of the chosen surveys and the checks' surveys. If not, it's “Too early to say”.
- Proved: with any other checks, it's “Seasons disagree”.

A stretch that's steady as a whole may have parts that aren't.
- Proved: it's called a swing just when some of its sectors are swings, and the rest are steady.
- Only tested: if it would be a swing but for its sectors' missing returns, it's “Too early to say”. With any other part, even one that's too little measured, it's “Steady”. That card says how many meters are in lasting retreat, and how many may still be down, where the band has “Too early to say” or “Seasons disagree”.

These guard against a verdict that would mislead.
- Proved: a stretch or a sector is called lasting only if two matching surveys show it losing more than its margin.
- Proved: a retreat isn't missed if every matching pair that covers the stretch shows it, one of them runs from the first date to the second or beyond, and half of the stretch was compared.
- Proved: a stretch is called a swing, or recovered, only if the surveys show both a loss and a gain beyond their margins, on that stretch or in one sector that it touches. On the band and the map, each such sector shows both by itself.
- Proved: no follow-up or return is overlooked. Listing the surveys that a swing's return may be between is only tested.

### Shifted, or gone

Losses are paired with neighboring gains. The slider sets the *reach*, which is how much shore may lie between the two, by the shorter way round.
- Proved: sand is only paired from a loss to a gain within reach. No sector gives more than it lost or takes more than it gained, and every cubic meter is either paired or unpaired. Round the islet, what's lost to neighbors is what's gained from them.
- Proved: no loss stays unpaired while an unpaired gain is in its reach. No pairing passes over an unpaired loss or gain that's nearer, or as near and larger.
- Only tested: pairs are made nearest first, then by the larger loss, and then by the larger gain, though they're proved to be listed in that order. Exact ties go by the lines' names, so moving the seam changes nothing.
- Proved: an unpaired loss has “Left the shore” just when its sector and all the shore in reach were compared, with no short line. Otherwise it's “Lost, untraced”.
- Proved: a stretch's total of each kind has all of that kind from the sectors that it holds whole, between none and all from those that it cuts, and no other sand.

### How far the beach has moved

The *tide mark* is one height on the datum, which is the fixed level that all heights are measured from. A survey's *edge* on a line is where its beach, going seaward, drops below that mark for the last time. A beach that's just at the mark isn't below it.
- Proved: a survey has an edge just when its farthest drop is on measured ground. The edge is exactly where the straight slope between two readings passes the mark.
- Proved: a line's *move* is the distance between the chosen surveys' edges, from their corrected readings. It's rounded once, to a tenth of a meter, with halves away from zero.
- Proved: a move has a figure just when all three of these hold.
  1. Both surveys have an edge, on ground that both measured. Otherwise a bar that only one reached would read as a move.
  2. The survey with the inner edge is below the mark at the outer one. So an edge only goes inland from where the later survey found the beach below the mark, and only seaward to where the earlier one did.
  3. No untied reset applies to either survey, since the mark can't be placed on their beaches, even if the heights were typed on the datum.
- Proved: among the lines of the sectors that the stretch touches, the totals name the first with the largest move inland, and none just when none went inland. They rightly count the lines with a figure, and list the rest in the markers' order.
- Only tested: the totals name the first five lines with no figure, and count any more. They then speak only for the others, if there are any, as in “Of the 2 lines with a figure, none went inland”.
- Only tested: a cross section marks both edges, gives their places to the centimeter, and has the same move as the totals, or the reason that there's no figure.
- Only tested: the mark starts at 2 m, and may be from −20 to 20 m, kept to the millimeter. It's changed in any cross section, whose heights reach far enough to draw it. An entry is taken at Enter or on leaving the field, and Escape cancels it. A bad one is refused with the reason, and the last good one stands.
- Only tested: the browser remembers one mark, whichever islet is open. It isn't in the download or an Undo step, and never changes a reading, a volume, a margin or a verdict.

### A marker that's lost and set again

A *reset* belongs to one line, and applies to its surveys on or after the reset's date. It says where the new marker is from the one before. *Inland* is from −100 to 100 m, kept to the centimeter. *Higher* is from −5 to 5 m, kept to the millimeter, and is 0 if the heights are already on the datum. If the old marker went before anyone could measure from it, the reset is *untied*, and has neither.
- Proved: a survey is *corrected* by the sum of its line's tied resets up to its date, with inland taken off each distance and higher added to each height. The same ground gives the same volumes and margins, whichever tied marker it was read from.
- Only tested: it gives the same verdicts and moves too, and nothing depends on where an untied marker was set.
- Proved: a line isn't compared across an untied reset, and the sectors on both sides of it are left out.
- Proved: adding, changing or removing a reset never alters a typed reading. Nor does it alter a sector's volume between two surveys that are both before it, or both after it. If its date is changed, that has to hold of both dates.
- Proved: the totals name just the lines that were reset between the dates, of the sectors that the stretch touches. That they say which are untied is only tested.
- Only tested: every figure and drawing uses the corrected readings, with their heights on the datum. The readings form's text and the download keep them as typed, and the limits on readings apply as typed.
- Only tested: resets are added, changed and removed from the *Islet* menu or a cross section. A line may have 20, each on its own date, and they outlast its readings. The form first says how many of the line's surveys one applies to.
- Only tested: the strip marks a reset on the first row, from its date on, that has readings of its line, once there is one. A cross section lists the line's resets, measures from the marker in use on the second date, and names the surveys that it leaves out for not being tied to that marker. The readings form says when its date's marker was set, and its preview measures from that marker, over a survey that's tied to it.

### Editing the markers

- Only tested: if an edit keeps the number of rows, a row whose old name is gone, and whose new name wasn't in use, is renamed. Otherwise readings go by their line's name.
- Proved: each line's readings are then still in their survey, at the same distance from the first marker, unless the line is listed as dropped or as moved. One that's only listed as moved keeps its readings. A line's resets stay with its readings, unless they're listed as removed.
- Only tested: the form shows those lists before it saves, and no line is listed needlessly.

### Files

All of these are only tested.
- The page reads the columns `line`, `to_next_m`, `bearing`, `date`, `distance_m`, `height_m`, `inland_m` and `higher_m`, and ignores any others. No two may have the same heading.
- When a file is opened, or refused for its rows, a message names each ignored column that has anything in it, and lists those that are read. A column with no heading is named by its number. The message stays until it's dismissed.
- A row with `to_next_m` sets out a marker, and may be a reading or a reset too. A reset's row has `line`, `date`, `inland_m` and `higher_m`, with `unknown` for both numbers if it's untied, and can't also be a reading.
- A file that sets out markers is a new islet, and every line that it names needs a `to_next_m`. Any other file adds to the open islet, and asks before it replaces different readings or resets. A file with a mistake, such as two different resets for one line and date, changes nothing.
- If every line has a row that only sets out its marker, those rows give the clockwise order. Otherwise it's the order of the first survey that has every line, going by where each survey begins in the file, and not by its date. So a survey that missed a line never changes it. If no survey has every line, the file is refused, with the advice to add a row for each marker.
- Readings and resets may be added to the sample, whose download opens without the “Made-up data” badge.

### Typing, saving and Undo

All of these are only tested, but for the last.
- A survey is one date, in a year from 1900 to 2200, and an islet has 3 to 100 lines. The page asks before it takes readings, a reset or a file with a date after today by the device's clock, and names the latest such date.
- A typed number can't have a comma in it. A row that's separated only by bare commas is cut at each one, so `North,1,200` is 1 m on a bearing of 200.
- The page asks before it drops anything that was typed, and warns if saving a form would replace another tab's work.
- Each change to the islet is one Undo step, and the last 30 are kept until a reload. Undo and Redo never drop what another tab has saved, and are turned off once this tab shows that work.
- If the browser refuses to store a change, the page goes on showing it, says so until a change is stored, and asks before it's left. Once another tab has saved, this one can't store anything, but its changes can be downloaded, or undone one by one. It shows the other's work after a reload, or once it's back at the islet that it last had stored.
- Checked as it runs, where it isn't proved: readings are in order of distance, surveys and resets are in order of date, a line has at most 20 resets, the lines' names differ, and each distance, height and bearing is within its limits. A saved islet that breaks one of these is set aside.

### The strip

All of these are only tested. Touch was emulated, and hasn't been tried on a real phone. The tests can't see colors, so the verdicts' colors are only checked in the style sheets.
- A click on a line's name, or on a survey's row near it, opens its cross section, and never changes the record. A tap does just what a click does, and never also presses what opens under the finger. Nor does the second half of a double tap, within half a second.
- The rows share one scale, which their key gives. Half a row is the largest change at any line, or 15 cm over the widest ground compared if that's more, rounded up to a whole m².
- No arrow is drawn to or from a change within the margin, though that sand is counted.
- A narrow “Too little measured” part of the band reads “Too little”, or “No data” if none of it was compared.
- The strip shortens a name that has no room, and the map one of over six letters, to what tells it from the others. So “Fogafale 12” is “…12” among other Fogafales. A name that would still cover another is left off the map, and shows on the strip only when it's pointed at or has the focus. The ledger gives names in full.

## Limits

A figure or a verdict can mislead in these ways.
- The margin doesn't allow for what happens between lines.
- Lines that run far over unchanged reef widen the margin, and can hide a retreat.
- “Recovered” doesn't look at later surveys from other times of year.
- Adding a line takes the sectors beside it out of comparisons with earlier surveys.
- A move has no margin, counts even on a short line, and says nothing about the rest of the beach. An edge can go seaward on a line that lost sand, and the line that went back farthest may have no figure.
- A bar at the end of a line can reverse its move.
- Heights after an untied reset are right only against each other, unless they were typed on the datum.
- Pairing is bookkeeping, and doesn't show that the same grains moved. “Left the shore” means that sand left the measured beach, which includes going past the end of a line.
- Another pairing might explain more. Sectors of −100, +110, −110 and +100 m³, whose ends are out of each other's reach, show 100 as having left. Renaming a line can change which of two equal sectors is paired, though never a net volume or a verdict.

The browser and the page have limits too.
- About a thousand surveys take a minute or more at each load, save or change of date.
- A file may have up to 210,000 readings, which is more than a browser stores. An islet can grow past that, and its download must then be split before it opens.
- A browser that crashes may lose the last minute's saves, and two tabs that save within a few milliseconds may lose one of them.
- The page can't bring back a saved islet that it has set aside.

## The code

site/src/rules has the rules and their claims, with the longer proofs in its proofs folder. To follow a verdict, start at `judge` in verdict.stet, which works from the comparisons that evidence.stet gathers. The claims on when each verdict is given are in proofs/verdict.stet.

site/src/drawing turns the rules' answers into shapes, and site/src/views has the markup, with what the three forms share in editor.stet. The state is in records.stet, tide.stet, study.stet and viewport.stet. The tests are beside what they test, and share rules/helpers.tests and page_helpers.tests.

    stet prove --thorough
    stet test --thorough --scripts
    stet release        # writes the site to site/dist

The page uses Stet's look, data table, gestures, undo, uploads, icons, dialogs, menus, toasts and tooltips. It leaves out these parts:
- extra/zoomable is for a picture with edges, and the strip has none.
- widgets/range_slider keeps its low thumb before its high one, so it can't select across the seam.
- extra/data_table's grid edits rows that already exist. Readings are typed or pasted as a run of any length, so they go in a text box.
- widgets/shortcuts is for keys that work across a page, and each key here belongs to the control that has the focus.
