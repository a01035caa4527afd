import ./helpers { day, retreating_islet, untied, with_b_reset }
import ./reset { Reset, Tie }

// With so few dates and lines, one step often meets what another left.
type Place { line: Marker, year: Year }
type Marker = a | b
type Year = Int where 2019 <= it <= 2022
type Step = add(Place, Tie?) | change(Place, Place, Tie?) | remove(Place)

fn Place.name(self) -> Text { @line.name.upper_ascii() }
fn Place.date(self) -> Date { day("{@year}-01-01") }

fn Place.reset(self, tie: Tie?) -> LineReset {
  LineReset { line: @name(), reset: Reset { date: @date(), tie } }
}

test "an edit changes the reset that it names, and nothing else" (steps: List<Step>) {
  var islet = retreating_islet(), model = Map<Place, Tie?>()
  for step in steps {
    (from, to, tie): (Place?, Place, Tie?) = match step {
      :add(place, tie) => (none, place, tie)
      :change(from, to, tie) => (from, to, tie)
      :remove(place) => {
        islet.erase_reset(place.name(), place.date())
        model.retain((at, _) => at != place)
        continue
      }
    }

    // Only the line and date of the reset that's changed count, since its tie may be out of date.
    changed = from.map(it => it.reset(none))
    is_taken = model.has(to) and from != to
    enter(edit islet, to.reset(tie), changed) catch _ {
      expect is_taken
      continue
    }

    expect not is_taken
    model.retain((at, _) => at != from)
    model[to] = tie
  }

  expect islet.surveys == retreating_islet().surveys
  expect islet.resets.values().sum(it => it.size) == model.size
  expect model.all(
    (at, tie) => islet.reset_on(at.name(), at.date()) == Reset { date: at.date(), tie }
  )
  expect islet.resets.all((_, resets) => not resets.is_empty())
}

test "a line that has 20 resets has room for another only in place of one of its own" {
  var islet = with_b_reset(retreating_islet(), List.filled_by(20, i => untied("{2000 + i}-01-01")))
  expect islet.set_reset("A", untied("2019-01-01"))
  (line, year) = each(("B", 2019), ("B", 2020), ("A", 2019))
  changed = LineReset { line, reset: untied("{year}-01-01") }
  enter(edit islet, LineReset { line: "B", reset: untied("2021-01-01") }, changed) catch e {
    expect (line, year) != ("B", 2019) and e.message == "B can’t have more than 20 resets."
    return
  }

  expect (line, year) == ("B", 2019) and islet.resets_of("B").size == 20
}
