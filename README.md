# An Islet’s Shore Unrolled

Repeated beach surveys round an islet, laid out as one endless strip that separates sand shifted along the shore from sand that has left it. It runs in the browser with no server. It's written in Stet, whose pages are experimental, and has only been tried in Chromium.

    stet run --watch    # serves it at http://127.0.0.1:8080
    stet release        # writes the site to site/dist

## Using it

The page opens on a made-up islet. Nothing in it is a real measurement.

- **Drag the strip** to go round the islet. Each survey is a row, and *from* and *to* beside the rows choose the two dates.
- **Drag along the strip's top,** or move either cursor, to total a stretch and get a verdict on it.
- **Click a line's name** to open it as a cross section.
- **For your own surveys,** choose *Islet*, *Start a new islet*, and then *Enter readings*. Or open a CSV file, whose columns are shown in *How it works*. The browser keeps one islet, and *Download as CSV* makes a copy.

## The rules that it keeps

The proofs are about the code in site/src/rules, for calls that return.

**Surveys are compared only over ground that both measured.**
- Proved: the pieces of a line that are compared are exactly the ground that both surveys measured, with none counted twice. If a line has no such ground, the sectors on both sides of it are left out and have no volume.
- Only tested: the arithmetic that turns those pieces into areas and volumes. It's checked against a slow model and against figures worked by hand.

**The whole-number volumes of adjoining stretches add up exactly, even across the seam.**
- Proved: any two adjoining stretches add up to their combined stretch, for the net volume and for each of the shifted, left, untraced and arrived volumes. A full lap, from any start, is the sum of the sectors that lie on it.
- Only tested: that the sectors are laid end to end round the shore, that a part of a sector gets its fair share, and that the kinds of loss and gain make up the net volume.

**Retreat is called lasting only after comparing the same season in different years.**
- Proved: a verdict of lasting retreat rests on at least one comparison of that stretch between surveys in the same season, 11 or more calendar months apart, and each comparison that it rests on lost more than its margin. A stretch is called seasonal or steady only if such comparisons reach both of its dates and none shows a loss beyond its margin.
- Only tested: which comparisons are chosen, that a real retreat does get called lasting, and that one which has filled in since doesn't.

**Losses are paired with neighboring gains.**
- Proved: sand is only paired from a loss to a gain within reach, no sector gives more than it lost or takes more than it gained, and every cubic meter is either paired or unpaired. No loss stays unpaired while an unpaired gain is in its reach. A sector's loss isn't classed as having left if any shore in its reach went uncompared.
- Only tested: measuring the distance between sectors, pairing the nearest first, and that moving the seam changes nothing.

Everything that's drawn, typed, saved or read from a file is only tested. The page tests read figures and drawings back from a small islet that can be worked by hand.

## Choices that the brief left open

- Ground between two readings more than 10 m apart counts as unmeasured. Heights are above one fixed datum.
- A sector's volume is the mean of the changes in its two end sections, times the shore between them. It's rounded once, and then spread evenly along the sector.
- The margin is 3 cm of height over the ground compared, and a cubic meter of rounding for each sector that a cursor cuts. It doesn't allow for what happens between lines. Arrows to or from a change within the margin aren't drawn, though that sand is counted.
- The seasons are November to April and May to October. Two surveys match if they're also within a calendar month of the same time of year. So January and the next December match, while December and the next January don't.
- A same-season comparison counts only if it covers, in each sector of the stretch, three quarters of the very ground that the chosen dates share. There's no verdict if the chosen dates cover less than half of the stretch's length.
- A retreat has recovered if the latest same-season survey since is back within the margin. If that survey matches the starts of both comparisons, it's measured from the earlier.
- Pairing is bookkeeping, and doesn't show that the same grains moved. “Left the shore” means that it left the measured beach, which includes going past the end of a line.
- A survey is one date. An islet has 3 to 100 lines, and readings go by their line's name, so renaming a line drops them, after a warning.

## The code

site/src/rules has the rules, site/src/drawing turns their answers into shapes, and site/src/views has the markup. The state is in records.stet, study.stet and viewport.stet.

    stet prove --thorough
    stet test --thorough --scripts

The page uses Stet's look, data table, gestures, undo, uploads, icons, dialogs, menus, toasts and tooltips. It leaves out these parts:
- extra/zoomable is for a picture with edges, and the strip has none.
- widgets/range_slider keeps its low thumb before its high one, so it can't select across the seam.
- extra/data_table's grid edits rows that already exist. Readings are typed or pasted as a run of any length, so they go in a text box.
- widgets/shortcuts is for keys that work across a page, and each key here belongs to the control that has the focus.
