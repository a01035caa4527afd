import test_tabs { BrowserTab, css }
import ../page_helpers { drag_by, open_with, scale_of, select, small_islet, x_of }

with test_tabs

fn title(tab: BrowserTab) -> Text { tab.texts(css(".totals h2"))[0] }

test "a cursor is dragged to any meter, and snaps to a marker that's near" {
  tab = open_with(small_islet())
  select(tab, 100, 400)
  drag_by(tab, "End of the stretch", 50.0)
  tab.pointer_up()
  expect title(tab) == "B to D + 50 m"
  drag_by(tab, "Start of the stretch", -98.0)
  tab.pointer_up()
  expect title(tab) == "A to D + 50 m"
  drag_by(tab, "Start of the stretch", -120.0)
  tab.pointer_up()
  expect title(tab) == "F + 80 m to D + 50 m"
}

test "a cursor is still followed when its drag strays off the rail" {
  tab = open_with(small_islet())
  select(tab, 100, 400)
  drag_by(tab, "End of the stretch", 0.0)
  grip = tab.bounding_box("End of the stretch").x + 10.0 - tab.bounding_box(css(".budget")).x
  tab.point_at(css(".budget"), grip + 50.0 * scale_of(tab), 60.0)
  tab.pointer_up()
  expect title(tab) == "B to D + 50 m"
}

test "Escape takes back a drag, and the pointer is then ignored" {
  tab = open_with(small_islet())
  select(tab, 100, 400)
  drag_by(tab, "End of the stretch", 50.0)
  expect title(tab) == "B to D + 50 m"
  tab.press("escape")
  tab.point_at(css(".rail"), 20.0, 10.0)
  tab.pointer_up()
  expect title(tab) == "B to D"
}

test "a touch that's interrupted leaves the stretch as it was, and so does a click on the rail" {
  tab = open_with(small_islet(), has_touch: true)
  select(tab, 100, 400)
  tab.finger_down(css(".rail"), 20.0, 10.0)
  tab.finger_move(css(".rail"), 120.0, 10.0)
  expect title(tab) != "B to D"
  tab.cancel_touch()
  tab.click(css(".rail"))
  expect title(tab) == "B to D"
}

test "the arrows move a cursor by a marker, or by a meter with Shift" {
  tab = open_with(small_islet())
  select(tab, 100, 400)
  tab.press_in("End of the stretch", "right")
  tab.press("shift+right")
  expect title(tab) == "B to E + 1 m"
  tab.press_in("Start of the stretch", "left")
  tab.press("left")
  expect title(tab) == "F to E + 1 m"
}

test "a second finger takes over a drag, and the first is then ignored" {
  tab = open_with(small_islet(), has_touch: true)
  tab.finger_down(css(".rail"), x_of(tab, 700), 10.0)
  tab.finger_down(css(".rail"), x_of(tab, 0), 10.0, finger: 2)
  tab.finger_move(css(".rail"), x_of(tab, 100), 10.0, finger: 2)
  tab.finger_move(css(".rail"), x_of(tab, 750), 10.0)
  tab.finger_up()
  tab.finger_up(finger: 2)
  expect title(tab) == "A to B"
}
