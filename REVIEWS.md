# Reviews

## 9 January 2027, at be3dfcf

Two bugs were found, and neither is in the proved rules. Everything here was seen in the built page, in Chromium.

**Tried, and right.** Sixty random islets, with resets, gaps and missed lines, agreed with a separate model in exact fractions. That covered the whole shore's volume, 268 lines' moves (109 with a figure), the line that the totals name, and the sums across the seam. These held too: the tide mark's limits, Escape and reload; odd names through a download and back; malformed, doubled and future-dated files; replacing an islet and undoing it; double clicks on *Remove*; full and unreadable storage; and 200,000 readings on 100 lines. Verdicts and pairing were read, and tried only on small cases.

### Bugs

**1. A file that gives `to_next_m` on its reading rows can put the markers in the wrong order, with no warning.**
- Input: a file with the columns `line,to_next_m,date,distance_m,height_m`, in order of date and then clockwise, and with no rows for markers alone. Lines A, B, C and D have a `to_next_m` of 100, 200, 300 and 400 on each of their rows. Each is read at 0, 10, 20, 30 and 40 m, as 3, 2.5, 2, 1.5 and 1. The surveys are on 12 February 2019, 2020 and 2021. B was missed in 2019, and is 0.5 m lower in 2021. Open it, and take the whole shore from 2020 to 2021.
- Right: −3,000 m³, or else a refusal. B lost 20 m², between sectors of 100 and 200 m, and both full surveys list A, B, C, D. With four marker rows put first, the page does give −3,000.
- Seen: the file opens with no message, the shore goes A, C, D, B, and the total is −6,000 m³. Neither README.md nor *How it works* says how a file's markers are ordered.

**2. With about a thousand surveys, the page freezes for nearly a minute at each load, change of date and save.**
- Input: 4 lines of 10 readings, surveyed weekly for 20 years. That's 1,040 surveys and 41,600 readings, a fifth of what a file may have. Few islets will have so many, but README.md sets no limit on surveys.
- Right: a few seconds. Half of that record takes 3 s, and 200,000 readings in 100 surveys take under 2 s.
- Seen: 54 s to open, 54 s to choose another *from*, 52 s to reload, and 58 s to save one line's readings. Daily surveys of 3 lines for three years are as slow.

### For the owner to decide

These follow the ticket or README.md, or could fairly be wanted, but each could hurt a user. Unless it says otherwise, a case is the ticket's islet, with 2020 and 2021 at 3, 2.5, 2, 1.5 and 1.

1. **The worst retreat can be the one with no figure.** In 2021 B is 2.4, 2.1, 1.8 and 1.5 at 0, 5, 10 and 15 m, as when observers stop at the water. Its edges are marked at 20 and 6.67 m, but the totals say “no edge went inland. One line has no figure.” They say the same if B starts at 1.9, and so is all below the mark. Should they name the line, or give “at least” a distance?
2. **A bar at the end of a line can reverse a move.** In 2020 B is 3, 1.5, 1.9, 3 and 3. By 2021 the bar has gone and the section has lost 14 m², yet “The edge moved 13.3 m seaward”, and “no edge went inland”. With the years swapped it's 13.3 m inland, on a gain. README.md's fourth case only withholds the figure if that 1.9 is 2 or more.
3. **A move has no margin.** B goes from 3, 2.01, 2, 2, 1 to 3, 2, 1.99, 1.99, 1. No height changed by more than 1 cm and the verdict is “Steady”, but the totals name B with 20.0 m inland.
4. **One untied reset ends a line's moves for good.** With one in 2010, and B 0.5 m lower in 2021, there's no figure, even if the heights were typed on the datum. README.md already asks about this.
5. **Opposite changes at neighboring lines cancel.** With four lines, A and C fall 0.5 m and B and D rise 0.5 m. Every sector is “Steady” and nothing is shifted, though A's edge went 10 m inland.
6. **“Recovered” ignores later surveys in other months.** Every line starts at 3.0, 2.8 and 3.0 in February 2020, 2021 and 2022, and at 2.0 in April 2023. From 2020 to 2021 it's “Retreat, since recovered”, with no word of April's loss of 12,000 m³.
7. **Two tabs can undo each other's corrections.** Open B's readings for editing in both, change them in both, and save one. The other's warning is only the “Saving replaces the 5 readings” that any edit gets, and doesn't mention the other tab. And if one tab replaces the islet, readings being typed in the other are saved into the new islet, if it has a line of that name.
8. **A thousands separator makes a sector 1 m long.** That's `North,1,200` in the markers form, as README.md says, and also `1.200` or `1,200` in a file with semicolons.
9. **A file can lose data quietly.** One that's cut short in its last number, as `2` for `2.61`, is taken. Columns that the page doesn't know are ignored, so a file with `to_next_m` and misnamed reading columns opens as an islet with no surveys.
10. **Some work can't be got back.** *Remove the survey* doesn't ask, and Undo doesn't outlast a reload. A saved islet that can't be read can't be downloaded either.
11. **A bad tide mark's reason can be missed.** Type `1,4` and click outside the cross section, or `high` and click *Close*. It closes, and the old mark stands.

**Not counted.** If a script gives *Open CSV* a file before any real click or key, a question such as “Replace Mine?” is declined with “This page changed before you could answer”. Stet's `tab.type("Open CSV", …)` meets this too. It didn't happen by mouse, keyboard, touch or dropping the file.

## 9 January 2027, a second look, at ab5be21

This looked where the review above didn't, and found three more bugs. None is in the proved rules. Everything here was seen in the built page, in Chromium, with touch emulated. Unless it says otherwise, a case is the ticket's islet, and “starts at” is as in the ticket.

**Tried, and right.** On about 180 random islets, with swings, trends, missed lines and short lines, 1,629 stretches agreed with a separate model of the rules. That covered all eight verdicts, their checks, the margins, each kind of loss and gain at five reaches, and the ledger's sum, with the cursors dragged by mouse. These held too: clicks on the strip after zooming and panning; typing a date key by key; coming Back to a tab after another had saved; files with tabs, lone CRs, stray quotes, ragged rows or doubled columns; lines named `__proto__` or `10`; and a sector of 120 million m³. Monthly surveys of 40 lines for 30 years open in 5 s, and lines of 20,000 readings in 8 s.

### Bugs

**1. On a touch screen, the tap that opens a cross section can also remove a reset, with no message.**
- Input: the ticket's case 6, where B starts at 3.4 in 2021 and was reset on 1 Jan 2021, 10 m inland. On a screen of 390 × 844, scroll and pan until B's part of the 2021 row is at (326, 660), where the cross section will have its *Remove*. Tap the row once. At 820 × 1180 the place is (445, 869).
- Right: B's cross section opens and the record is unchanged, as it is with a mouse. The whole shore is −300 m³ and “Steady”, and B's edge moved 2.0 m inland.
- Seen: the cross section opens with the reset already gone, and says “8.0 m seaward”. The whole shore is +1,600 m³ and a “Year-on-year gain”, after a reload too. Undo is offered until then, but nothing says that there's anything to undo. Every tap on a row also clicked whatever opened under the finger, so others opened *Enter readings*, or shut the cross section at once.

**2. Undo, after a change that the browser refused to store, erases what another tab has saved.**
- Input: open the islet in two tabs. In the first, open a file with no markers that's too large to store: 60 surveys of A, B and C, with 1,000 readings on each line. The page says that it isn't saved. In the second, save A's readings for 12 February 2022. Then press Undo in the first, to take the file back out. It also happens with a small change, when storage is already full.
- Right: the 2022 survey stays, or the page warns first. The second tab said “Saved”, and when the file does fit, the first tab shows that survey and turns Undo off.
- Seen: the first tab never shows the 2022 survey, and Undo asks nothing. The survey is then gone from both tabs and from storage. Neither tab's Undo or Redo brings it back.

**3. The page can tell you to keep your work in a download that it then refuses to open.**
- Input: 50 lines of 200 readings. Open a file with the markers and 15 surveys, and then one with 7 more, which makes 220,000 readings. The page takes both, and says “To keep them, choose Islet, then Download as CSV”. Do that, reload, and open the download. Few islets will be so large.
- Right: the download opens, or else the second file is refused. README.md limits a file to 210,000 readings, but says that the download is a copy of the islet.
- Seen: “It’s too large to keep in this browser”, and the islet is back at 15 surveys. The readings are in the file, but it has to be split by hand.

### For the owner to decide

These follow README.md, or could fairly be wanted, but each could hurt a user. Surveys are on the 12th, and are in February 2020 and 2021 if no date is given.

1. **Adding a line takes its sector out of every earlier comparison.** B starts at 2.8 in 2021, which is −800 m³ and a “Lasting retreat”. Add a marker halfway along each side of B. The form warns of nothing, and the same dates now give 0 m³, leaving out 200 m, and “Too little measured”. Should surveys from before a line existed be compared without it?
2. **Sand can be called back on ground that nobody measured again.** In 2021 every line is 2.9, 2.4, 1.9, 1.4 and −1, a loss of 4,050 m³. In 2022 they're as in 2020, but stop at 30 m. That's three quarters of the ground, so it's “Retreat, since recovered”, though 3,150 m³ of the loss was beyond 30 m. With the loss in August 2020 and the shorter survey in February 2021, it's a “Seasonal swing”.
3. **A swing's return can come long before the loss.** Every line starts at 2.5 in August 2005, 3.0 in February 2020, and 2.5 in August 2020, April 2021 and April 2022. The loss of 6,000 m³ from February to August 2020 is a “Seasonal swing”, though it never came back.
4. **Measuring more ground can hide a retreat.** Every line falls 0.25 m at its first four readings, which is −2,625 m³ and a “Lasting retreat”. If both surveys also run on to 300 m, over an unchanged reef flat, the margin is 2,700 and it's “Steady”.
5. **A step of 10.1 m can hide one too.** In 2021 every line is 3, 2.5, 2, 0.5 and 0, at 0, 10, 20, 30.1 and 40.2 m. Its outer half fell by up to a meter, but it's 0 m³ and “Steady”. The totals say nothing of ground left out, only that three lines have no figure.
6. **Survey error can explain away a real loss.** Of ten lines, B starts at 2.8 in 2021 and the rest at 3.025, which is within the margin. All 700 m³ that B's sectors lost is “Lost to neighbors”, and none “Left the shore”.
7. **A retreat can be lasting within one calendar year.** Every line starts at 3.0 on 31 January 2020, and 2.8 on 1 December 2020. The card says that there's less sand than in “an earlier year”. README.md chose this, but SPEC.md says “different years”.
8. **Ditto marks in a file's notes drop readings.** If a column that the page ignores has a bare `"` on consecutive rows, every second one of those readings is lost, with no message. That's valid CSV for a note of two lines, and a spreadsheet wouldn't write it so.

**Small, and not counted.** A file that changes 3 lines in 4 surveys asks to “Replace the readings of 12 lines”. A long, thin islet with bearings of 90, 90, 90, 270, 270 and 270 is drawn as a circle, marked “No bearings”. From the fourth Escape in a row, “Discard these readings?” no longer closes by Escape, though its buttons work.
