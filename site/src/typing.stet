// The number fields, whose figures count as they're typed.
import browser

// Only the field that has the focus can hold something that isn't counted.
var uncounted = ""

// `at` is the field's part of the plan. Tie `figure` and `value` to one var, whose type says what's
// refused, since a generic view can't tie a field itself.
pub view NumberField<T: Equal + Copy + Owned + Shown>(
  label: Str,
  unit: Str,
  at: T,
  edit figure: T,
  on.count: T,
  ...input,
) {
  var is_typing = false
  var is_refused = false

  // What the plan goes back to if the figure is refused, so that 60 knots don't leave the 6 behind.
  var fallback = at

  live wanted = if @is_refused { @fallback } else { @figure }
  live is_counted = not @is_refused and @figure == at

  task follow_plan {
    restart on at, @is_typing

    if not @is_typing {
      (@figure, @fallback, @is_refused) = (at, at, false)
    } else if at != @wanted {
      // This came from a link or another tab, so it isn't this field's to take back.
      @fallback = at
    }
  }

  task warn {
    run while not @is_counted
    restart on at

    on_exit(() => @uncounted = "")

    // Most figures that are refused are on the way to a good one, as 1 is to 120.
    await sleep(500ms)
    @uncounted = "{label} isn't counted. The list is for {at} {unit}."
    await until @is_counted
  }

  <input
    type="number"
    aria-label={label}
    aria-invalid={not @is_counted}
    ...
    on.input={
      @is_typing = true
      @is_refused = not holds_a_figure(event.handle)
      on.count(@wanted)
    }
    on.change={if not @is_refused { @is_typing = false }}
    on.blur={
      // A refused figure stays in its field while the crew look at another window.
      if document.has_focus() { @is_typing = false }
    }
  />
}

// Stet marks a tied field as invalid if it's empty, or if its text doesn't fit the var's type.
fn holds_a_figure(event: EventHandle) -> Bool {
  field = browser.event_of(event)?.target?.as<HTMLInputElement>() else panic("not a field's event")
  field.validity.valid
}

pub view Uncounted() {
  <p class="uncounted" role="status">{@uncounted}</p>
}
