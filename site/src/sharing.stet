// Passing the plan to a friend in a link, starting over, and going back to an earlier plan.
import browser
import icons { Icon }
import router
import widgets/menus
import widgets/relative_time { RelativeTime }
import widgets/toasts
import ./plan
import ./planner
import ./wording

// The plan goes after the #, so it's never sent to whoever hosts the page.
const prefix = "plan="

task open_link {
  restart on router.url

  fragment = router.fragment()
  code = fragment.strip_prefix(prefix) else return
  if plan.from_code(code) is some(shared) {
    planner.replace_plan(shared, "This is the plan from the link.")
  } else {
    toasts.show("That link is damaged, so your own plan is still here.", kind: :error, duration: 0s)
  }

  // If the plan stayed in the address, a reload would wipe out later changes.
  router.replace("/")
}

fn copy_link() {
  if await Clipboard.write("{window.origin}/#{prefix}{planner.current.to_code()}") {
    toasts.show("Copied a link to the plan as it is now, with the votes.", kind: :success)
  } else {
    toasts.show("This browser wouldn't copy the link.", kind: :error)
  }
}

pub view PlanButtons() {
  <div class="plan-buttons">
    <a class="button small" href="#settings">
      <Icon name={icons.sailboat}/><span>"Boat and crew"</span>
    </a>
    <button class="small" on.click={await copy_link()}>
      <Icon name={icons.link}/><span>"Copy link"</span>
    </button>
    <button
      class="small"
      disabled={planner.current == plan.example}
      on.click={planner.replace_plan(plan.example, "Back to the example night.")}
    >
      <Icon name={icons.rotate_ccw}/><span>"Start over"</span>
    </button>
    <EarlierPlans/>
  </div>
}

view EarlierPlans() {
  <menus.Menu class="small" disabled={planner.earlier.is_empty()}>
    view label() { <Icon name={icons.history}/><span>"Earlier plans"</span> }
    for i, item in planner.earlier key i {
      <menus.MenuItem on.click={planner.replace_plan(item.plan, "This is the earlier plan.")}>
        <span class="earlier">
          <strong>{wording.summary(item.plan)}</strong>
          <small>"Replaced " <RelativeTime at={item.replaced_at} is_past={true}/></small>
        </span>
      </menus.MenuItem>
    }
  </menus.Menu>
}
