# Reviews

## 9 January 2027, at be3dfcf

Two bugs were found, and neither is in the proved rules. Everything here was seen in the built page, in Chromium.

**Tried, and right.** Sixty random islets, with resets, gaps and missed lines, agreed with a separate model in exact fractions. That covered the whole shore's volume, 268 lines' moves (109 with a figure), the line that the totals name, and the sums across the seam. These held too: the tide mark's limits, Escape and reload; odd names through a download and back; malformed, doubled and future-dated files; replacing an islet and undoing it; double clicks on *Remove*; full and unreadable storage; and 200,000 readings on 100 lines. Verdicts and pairing were read, and tried only on small cases.

### Bugs

**1. A file that gives `to_next_m` on its reading rows can put the markers in the wrong order, with no warning.**
- Input: a file with the columns `line,to_next_m,date,distance_m,height_m`, in order of date and then clockwise, and with no rows for markers alone. Lines A, B, C and D have a `to_next_m` of 100, 200, 300 and 400 on each of their rows. Each is read at 0, 10, 20, 30 and 40 m, as 3, 2.5, 2, 1.5 and 1. The surveys are on 12 February 2019, 2020 and 2021. B was missed in 2019, and is 0.5 m lower in 2021. Open it, and take the whole shore from 2020 to 2021.
- Right: −3,000 m³, or else a refusal. B lost 20 m², between sectors of 100 and 200 m, and both full surveys list A, B, C, D. With four marker rows put first, the page does give −3,000.
- Seen: the file opens with no message, the shore goes A, C, D, B, and the total is −6,000 m³. Neither README.md nor *How it works* says how a file's markers are ordered.

**2. With about a thousand surveys, the page freezes for nearly a minute at each load, change of date and save.**
- Input: 4 lines of 10 readings, surveyed weekly for 20 years. That's 1,040 surveys and 41,600 readings, a fifth of what a file may have. Few islets will have so many, but README.md sets no limit on surveys.
- Right: a few seconds. Half of that record takes 3 s, and 200,000 readings in 100 surveys take under 2 s.
- Seen: 54 s to open, 54 s to choose another *from*, 52 s to reload, and 58 s to save one line's readings. Daily surveys of 3 lines for three years are as slow.

### For the owner to decide

These follow the ticket or README.md, or could fairly be wanted, but each could hurt a user. Unless it says otherwise, a case is the ticket's islet, with 2020 and 2021 at 3, 2.5, 2, 1.5 and 1.

1. **The worst retreat can be the one with no figure.** In 2021 B is 2.4, 2.1, 1.8 and 1.5 at 0, 5, 10 and 15 m, as when observers stop at the water. Its edges are marked at 20 and 6.67 m, but the totals say “no edge went inland. One line has no figure.” They say the same if B starts at 1.9, and so is all below the mark. Should they name the line, or give “at least” a distance?
2. **A bar at the end of a line can reverse a move.** In 2020 B is 3, 1.5, 1.9, 3 and 3. By 2021 the bar has gone and the section has lost 14 m², yet “The edge moved 13.3 m seaward”, and “no edge went inland”. With the years swapped it's 13.3 m inland, on a gain. README.md's fourth case only withholds the figure if that 1.9 is 2 or more.
3. **A move has no margin.** B goes from 3, 2.01, 2, 2, 1 to 3, 2, 1.99, 1.99, 1. No height changed by more than 1 cm and the verdict is “Steady”, but the totals name B with 20.0 m inland.
4. **One untied reset ends a line's moves for good.** With one in 2010, and B 0.5 m lower in 2021, there's no figure, even if the heights were typed on the datum. README.md already asks about this.
5. **Opposite changes at neighboring lines cancel.** With four lines, A and C fall 0.5 m and B and D rise 0.5 m. Every sector is “Steady” and nothing is shifted, though A's edge went 10 m inland.
6. **“Recovered” ignores later surveys in other months.** Every line starts at 3.0, 2.8 and 3.0 in February 2020, 2021 and 2022, and at 2.0 in April 2023. From 2020 to 2021 it's “Retreat, since recovered”, with no word of April's loss of 12,000 m³.
7. **Two tabs can undo each other's corrections.** Open B's readings for editing in both, change them in both, and save one. The other's warning is only the “Saving replaces the 5 readings” that any edit gets, and doesn't mention the other tab. And if one tab replaces the islet, readings being typed in the other are saved into the new islet, if it has a line of that name.
8. **A thousands separator makes a sector 1 m long.** That's `North,1,200` in the markers form, as README.md says, and also `1.200` or `1,200` in a file with semicolons.
9. **A file can lose data quietly.** One that's cut short in its last number, as `2` for `2.61`, is taken. Columns that the page doesn't know are ignored, so a file with `to_next_m` and misnamed reading columns opens as an islet with no surveys.
10. **Some work can't be got back.** *Remove the survey* doesn't ask, and Undo doesn't outlast a reload. A saved islet that can't be read can't be downloaded either.
11. **A bad tide mark's reason can be missed.** Type `1,4` and click outside the cross section, or `high` and click *Close*. It closes, and the old mark stands.

**Not counted.** If a script gives *Open CSV* a file before any real click or key, a question such as “Replace Mine?” is declined with “This page changed before you could answer”. Stet's `tab.type("Open CSV", …)` meets this too. It didn't happen by mouse, keyboard, touch or dropping the file.
