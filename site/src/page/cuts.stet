// One limb's cut: the field that changes it, what comes of it, and what the last change earned.
import widgets/shortcuts
import ../rules/limb { Limb }
import ../rules/plan { Year, first_year, last_year }
import ../rules/typing { Digit, Typing }
import ../session

// A year is settled in its spring, so a cut takes nothing from this year's ring.
pub fn cost_of_fresh_cut(branch: Limb) -> Text {
  if branch.died_in is not none { return "It was dead, so it costs no wood." }
  "It costs wood from next year."
}

// `branch` is the limb as the plan would leave it at forty, if it ever sprouts.
fn outlook(branch: read Limb?, cut: Year?, this_year: Year) -> Text {
  it = branch else return if cut is none { "Never sprouts." } else { "Waits, but never sprouts." }
  if it.pruned_in is some(year) {
    if year > this_year {
      return if year == cut { "Awaits its cut." } else { "Waits to sprout, in year {year}." }
    }

    sawn = if year == cut { "Sawn in year {year}." } else { "Sawn as it sprouted, in year {year}." }
    return if year == this_year { "{sawn} {cost_of_fresh_cut(it)}" } else { sawn }
  }

  if it.snapped_in is some(year) {
    if cut is some(asked) {
      return "Too late: by year {asked} its stub is too short to saw."
    }

    if year <= this_year { return "Snapped in year {year}." }
  }

  if it.died_in is some(year) and year <= this_year { return "Died in year {year}." }
  if it.sprouted_in <= this_year { "Living." } else { "Hasn't sprouted." }
}

pub view Outlook(which: Size) {
  branch: read Limb? = session.whole_life.limbs.get(which)
  cut = session.plan.year_of(which)
  is_too_late = cut is not none and branch?.snapped_in is not none and branch?.pruned_in is none

  <small class="outlook" class.too-late={is_too_late}>{outlook(branch, cut, session.year)}</small>
}

pub const undo_key = "u"

// The page's shortcuts don't reach into a dialog or a field, where Undo is wanted most.
pub fn hear_undo(event: KeyEvent) {
  if shortcuts.keys_of(event) != undo_key { return }
  event.stop_propagation()
  session.undo()
}

fn digit_of(event: KeyEvent) -> Digit? {
  if event.ctrl or event.meta or event.alt { return none }
  Digit.of(try event.key.parse_digits(10))
}

// How far down the list of years each key moves. "No cut" is at its top.
table rows_moved(keys: Str) -> Int? {
  "up" or "left"    => -1
  "down" or "right" => 1
  "pageup"          => -3
  "pagedown"        => 3
  "home"            => -last_year
  "end"             => last_year
  else              => none
}

// A select's own typing would take each digit as a choice, so this reads the keys itself.
pub view YearField(which: Size) {
  var typing = Typing()
  live cut = session.plan.year_of(which)

  // A stray digit mustn't spoil the next year that's typed.
  task forget_stray_digit {
    run while @typing.is_stray()

    await sleep(1s)
    @typing = Typing()
  }

  fn press(event: KeyEvent) {
    if digit_of(event) is some(digit) {
      event.prevent_default()
      if not event.repeat and @typing.add(digit) is some(year) {
        session.set_cut(which, year)

        // If the list is open, Enter picks the option that has the focus.
        if not event.target_is_self { Window.focus_match("select:open option[value='{year}']", 0) }
      }

      return
    }

    keys = shortcuts.keys_of(event) else return
    @typing = Typing()
    hear_undo(event)
    if not event.target_is_self {
      // An open list keeps its keys from the page's shortcuts.
      event.stop_propagation()
    } else if rows_moved(keys) is some(rows) {
      event.prevent_default()
      session.set_cut(which, Year.of(min((@cut else first_year - 1) + rows, last_year)))
    }
  }

  // A first digit shows in the field while it waits for the second.
  waiting: Text? = @typing.tens.map(digit => "{digit}…")

  <select
    aria-label="Year to cut limb {which + 1}"
    value={if @cut is some(year) { "{year}" } else { "" }}
    on.keydown={press(event)}
    on.pointerdown={@typing = Typing()}
    on.focusout={@typing = Typing()}
    on.change={session.set_cut(which, if value.to_int() is some(year) { Year(year) } else { none })}
  >
    <option value="">
      if @cut is none and waiting is some(text) { {text} } else { "No cut" }
    </option>
    for year in first_year..=last_year {
      <option value="{year}">
        if @cut == year and waiting is some(text) { {text} } else { "{year}" }
      </option>
    }
  </select>
}

fn news(gain: Int, year: Year) -> Text {
  if gain == 0 { return "No gain or loss in year {year}." }
  "The last change {if gain > 0 { "gained" } else { "lost" }} £{gain.abs().with_commas()}."
}

pub view News() {
  <p class="news" role="status">
    if session.gain is some(gain) { {news(gain, session.year)} }
  </p>
}
