// The number fields, whose figures count as they're typed.
import browser

// The states that a field can be in. While it's typed in, `before` is what the plan goes back to if
// the figure is refused, so that 60 knots don't leave the 6 behind.
type Entry<T> =
  // Nobody is typing, and it shows the plan's figure. An edit leads to one of the other two.
  | following
  // It holds a good figure, which the plan has been given. Enter or leaving it ends the typing.
  | accepted(before: T)
  // It's empty, or holds a figure that won't do. Only leaving it ends the typing.
  | refused(before: T)

// The line under the page's title. Fields only write it, and only the one that has the focus can
// have anything to say.
var uncounted = ""

// `at` is the field's part of the plan, and `on.count` sets it.
//
// `figure` is the last good figure in the field. The caller ties `value` to that same var, since
// Stet won't tie a field inside a generic view, and it's the var's type that says what's refused.
pub view NumberField<T: Equal + Copy + Owned + Shown>(
  label: Str,
  unit: Str,
  at: T,
  edit figure: T,
  on.count: T,
  ...input,
) {
  var entry: Entry<T> = :following

  // Even a good figure isn't counted once a link or another tab has changed the plan's.
  live is_counted = @entry is not :refused(_) and @figure == at
  live is_typing = @entry is not :following

  fn take_key(is_good: Bool) {
    before = if @entry is :accepted(earlier) | :refused(earlier) { earlier } else { at }
    @entry = if is_good { :accepted(before) } else { :refused(before) }
    on.count(if is_good { @figure } else { before })
  }

  task follow_plan {
    restart on at, @is_typing

    // A figure that came from a link or another tab isn't this field's to take back.
    match @entry {
      :following => @figure = at
      :accepted(_) => if at != @figure { @entry = :accepted(at) }
      :refused(_) => @entry = :refused(at)
    }
  }

  task warn {
    run while not @is_counted
    restart on at

    on_exit(() => @uncounted = "")

    // Most figures that are refused are on the way to a good one, as 1 is to 120.
    await sleep(500ms)
    @uncounted = "{label} isn't counted. The list is for {at} {unit}."
    await until @is_counted
  }

  <input
    type="number"
    aria-label={label}
    aria-invalid={not @is_counted}
    ...
    on.input={take_key(holds_a_figure(event.handle))}
    on.change={if @entry is :accepted(_) { @entry = :following }}
    on.blur={
      // A refused figure stays in its field while the crew look at another window.
      if document.has_focus() { @entry = :following }
    }
  />
}

// Stet marks a tied field as invalid if it's empty, or if its text doesn't fit the var's type.
fn holds_a_figure(event: EventHandle) -> Bool {
  field = browser.event_of(event)?.target?.as<HTMLInputElement>() else panic("not a field's event")
  field.validity.valid
}

pub view Uncounted() {
  <p class="uncounted" role="status">{@uncounted}</p>
}
