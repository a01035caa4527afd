import ./helpers { day, retreating_islet }
import ./reset { Tie }

// With so few dates and lines, one step often meets what another left.
type Place { line: Marker, year: Year }
type Marker = a | b
type Year = Int where 2019 <= it <= 2022
type Step = add(Place, Tie?) | change(Place, Place, Tie?) | remove(Place)

fn Place.name(self) -> Text { @line.name.upper_ascii() }
fn Place.date(self) -> Date { day("{@year}-01-01") }

test "an edit changes the reset that it names, and nothing else" (steps: List<Step>) {
  var islet = retreating_islet(), model = Map<Place, Tie?>()
  for step in steps {
    (from, to, tie): (Place?, Place, Tie?) = match step {
      :add(place, tie) => (none, place, tie)
      :change(from, to, tie) => (from, to, tie)
      :remove(place) => {
        islet.erase_reset(place.name(), place.date())
        model.retain((at, _) => at != place)
        continue
      }
    }

    changed = from.map(it => (it.name(), it.date()))
    is_taken = model.has(to) and from != to
    islet.resets = resets_after(islet, to.name(), Reset { date: to.date(), tie }, changed) catch _ {
      expect is_taken
      continue
    }

    expect not is_taken
    model.retain((at, _) => at != from)
    model[to] = tie
  }

  expect islet.surveys == retreating_islet().surveys
  expect islet.resets.values().sum(it => it.size) == model.size
  expect model.all(
    (at, tie) => islet.reset_on(at.name(), at.date()) == Reset { date: at.date(), tie }
  )
  expect islet.resets.all((_, resets) => not resets.is_empty())
}
