# An Islet’s Shore Unrolled

Repeated beach surveys round an islet, laid out as one endless strip that separates sand shifted along the shore from sand that has left it. It runs in the browser with no server. It's written in Stet, whose pages are experimental, and has only been tried in Chromium.

    stet run --watch    # serves it at http://127.0.0.1:8080
    stet release        # writes the site to site/dist

## Open questions for the owner

The page does each of these today, and no proof rules them out.

1. **Should a beach that's still far down be called recovered?** Say that it stands at 0 cm in Feb 2024, and then at −50, −50, −55, −55 and −51 in each August and February. From Feb 2024 to Aug 2025, it's “Retreat, since recovered”, though 4 cm of the 55 came back. Only August's comparison is carried on, and that begins after most of the loss. Recovery could instead need every comparison's loss to be made good, and be “Too early to say” otherwise.
2. **How little ground is enough for a verdict?** If one survey stopped 1 m out on lines of 40 m, the shore counts as compared. It can then be “Steady”, and a loss beside it can have “Left the shore”. A line could instead need a least share of its usual length.
3. **Should “Steady” carry a caution for parts that may still be down?** A level stretch has one for parts in lasting retreat, and none for a retreat with no return or for seasons that disagree.
4. **Should pairing explain as much as it can?** Among equally near pairs, the largest goes first. So sectors of −100, +110, −110 and +100 m³, whose ends are out of each other's reach, show 100 as having left, though each loss has a neighbor that gained as much.
5. **Should a line keep its readings when it's renamed?** They go by its name. So mending a name drops them, after a warning, and renumbering the lines moves them to other shore with none.
6. **Should a date in the future be refused?** Any year from 1900 to 2200 is taken, so 2062 for 2026 becomes the latest survey.
7. **Should real readings be kept out of the sample?** They can be added to it, and its download opens again without the “Made-up data” badge.

## Using it

The page opens on a made-up islet. Nothing in it is a real measurement.

- **Drag the strip** to go round the islet. Each survey is a row, and *from* and *to* beside the rows choose the two dates.
- **Drag along the strip's top,** or move either cursor, to total a stretch and get a verdict on it.
- **Click a line's name** to open it as a cross section.
- **For your own surveys,** choose *Islet*, *Start a new islet*, and then *Enter readings*. Or open a CSV file, whose columns are shown in *How it works*. The browser keeps one islet, and *Download as CSV* makes a copy.

The page asks before it drops anything that was typed, and warns if saving a form would replace another tab's work. If the browser refuses to store a change, the page says so until one is stored, and asks before it's left. A browser that crashes can still lose the last minute's saves, and Undo doesn't outlast a reload.

## The rules that it keeps

The proofs are about the code in site/src/rules, for calls that return. They begin at the islet's record and end at the figures and verdicts that the views are given.

**Surveys are compared only over ground that both measured.**
- Proved: the pieces of a line that are compared are exactly the ground that both surveys measured, with none counted twice. A section's change is the area between the two surveys' beaches on those pieces, and nothing else. So a beach that's nowhere lower on that ground shows no loss, whatever lies outside it. A height between two readings is kept to the millimeter, and comes from both of them, even if the other survey stopped short of one.
- Proved: each line's change is from the first survey's readings of that line to the second's. A sector is left out, and has no volume, just when one of its two lines has no shared ground. Otherwise its volume is the mean of those lines' changes times its width, to the nearest cubic meter.

**The whole-number volumes of adjoining stretches add up exactly, even across the seam.**
- Proved: any two adjoining stretches add up to their combined stretch, for the net volume and for each of the shifted, left, untraced and arrived volumes. On any stretch, those kinds make up the net volume. So do the pieces that the ledger cuts it into.
- Proved: the sectors lie end to end round the shore, and a full lap, from any start, is the sum of them all. A stretch gets its fair share of each sector's net volume, to within a cubic meter.
- Only tested: that a part of a sector gets its fair share of each kind. It's only proved to get between none and all of it.

**Retreat is called lasting only after comparing the same season in different years.**
- Proved: two dates match just when the season has come round again, and their months are the same or neighbors.
- Proved: a stretch is called lasting only if two of the islet's surveys with matching dates show it losing more than its margin. That holds for the verdict on the cursors' stretch, and for each sector of a run on the band and the map. A run has only sectors that got its verdict, and the runs go round the islet once.
- Proved: each comparison that a lasting verdict rests on lost more than its margin, and so did the latest one that carries them on, if there is one. If those reach both dates, it's called lasting whatever the returns. A stretch is called seasonal or steady only if none of those that it rests on lost more than its margin. Either way, they reach both of its dates, and each takes in three quarters of the chosen dates' ground in every sector.
- Proved: a retreat does get called lasting if half of the stretch was compared, it shows in every matching pair that covers the stretch, and one of those runs from the first date to the second or beyond.
- Proved: the margin is 3 cm over the ground compared, and at most 3 m³ more. If no sector of a stretch lost more than 3 cm, neither did the stretch lose more than its margin, wherever the cursors are.
- Proved: where those comparisons reach both dates, a stretch taken as a whole is steady just when they and the chosen dates are all within their margins. It's a year-on-year gain just when each of them gained more than its margin.
- Only tested, against plain models: which of the matching pairs are chosen, and adding up the ground that two comparisons have in common.

**Sand is said to come back only when the surveys show a return.** That's a change on the stretch, from an earlier survey to a later one of any season, of more than that pair's own margin. The pair has to take in three quarters of the chosen dates' ground in each sector. Without one, it's “Too early to say”.
- A swing's return goes the opposite way to the chosen dates' change. It's between any two of the chosen surveys and those in the same-season comparisons that the verdict rests on.
- A recovery's return is a gain. It runs from the end of the same-season comparison that's carried on, to the later survey that carries it on.
- Proved: a stretch is called a swing, or recovered, only if the islet's surveys show both a loss and a gain beyond their margins, on that stretch or in one sector that it touches. On the band and the map, each sector of such a run shows both by itself.
- Proved: where the dates differ by more than their margin and the same-season comparisons are level, it's a swing just when there's a return. A retreat that the latest comparison no longer shows has recovered just when there's one. No pair of the islet's surveys that would be such a return is overlooked.
- Proved: a level stretch is a swing just when some of it is in runs that are swings, and the rest is in steady ones.
- Only tested, against plain models: listing the surveys that a swing's return may be between, and that a level stretch is “Too early to say” when its parts lack only their returns.

**Losses are paired with neighboring gains.**
- Proved: sand is only paired from a loss to a gain within reach, measured the shorter way round. No sector gives more than it lost or takes more than it gained, and every cubic meter is either paired or unpaired. No loss stays unpaired while an unpaired gain is in its reach, and no pairing passes over a nearer loss or gain that stays unpaired.
- Proved: “Left the shore” counts only unpaired losses, in sectors that the stretch touches, whose whole reach was compared. It counts all of those in the sectors that the stretch holds whole. The other kinds keep to their own sand in the same way, and round the islet, what's lost to neighbors is what's gained from them.
- Only tested: which of two losses gets a gain that both can reach, and that moving the seam changes nothing.

**Checked as it runs,** where it isn't proved: a line's readings are in order of distance, the surveys are in order of date, the lines' names differ, and each number is within its limits. A saved islet that breaks one of these is set aside.

Everything that's drawn, typed, saved or read from a file is only tested, and so is passing the right values between the rules and the views. Edits to the record are tested against a plain model. The page tests read figures and drawings back from small islets that can be worked by hand. They can't see colors, so the verdicts' colors are only checked in the style sheets.

## Choices that the brief left open

- Ground between two readings more than 10 m apart counts as unmeasured. Heights are above one fixed datum.
- A sector's volume is the mean of the changes in its two end sections, times the shore between them. It's rounded once, and then spread evenly along the sector.
- The margin is 3 cm of height over the ground compared, and a cubic meter of rounding for each sector that a cursor cuts. It doesn't allow for what happens between lines. Arrows to or from a change within the margin aren't drawn, though that sand is counted.
- The seasons are November to April and May to October. Two surveys match if they're also within a calendar month of the same time of year. So January and the next December match, while December and the next January don't.
- A same-season comparison counts only if it covers, in each sector of the stretch, three quarters of the very ground that the chosen dates share. It keeps its own ground and margin, even where it covers more. There's no verdict if the chosen dates cover less than half of the stretch's length.
- A retreat stops being lasting if the latest same-season survey since is back within the margin, and has recovered if there's a return too. If that survey matches the starts of both comparisons, it's measured from the earlier.
- A stretch that's level as a whole is a swing if its sectors are all swings or steady, and some are swings. If it would be one but for a sector's missing return, it's “Too early to say”, and not “Steady”.
- Pairing is bookkeeping, and doesn't show that the same grains moved. “Left the shore” means that it left the measured beach, which includes going past the end of a line.
- A survey is one date. An islet has 3 to 100 lines, and readings go by their line's name, so renaming a line drops them, after a warning.
- A typed number can't have a comma in it. A row that's separated only by bare commas is cut at each one, so `North,1,200` is 1 m on a bearing of 200.
- A file may have up to 210,000 readings, which is more than a browser stores. If it sets out markers, every line that it names needs a `to_next_m`.

## The code

site/src/rules has the rules and their claims, with the longer proofs in its proofs folder. site/src/drawing turns their answers into shapes, and site/src/views has the markup. The state is in records.stet, study.stet and viewport.stet.

    stet prove --thorough
    stet test --thorough --scripts

The page uses Stet's look, data table, gestures, undo, uploads, icons, dialogs, menus, toasts and tooltips. It leaves out these parts:
- extra/zoomable is for a picture with edges, and the strip has none.
- widgets/range_slider keeps its low thumb before its high one, so it can't select across the seam.
- extra/data_table's grid edits rows that already exist. Readings are typed or pasted as a run of any length, so they go in a text box.
- widgets/shortcuts is for keys that work across a page, and each key here belongs to the control that has the focus.
