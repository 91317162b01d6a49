// The evening's count of pies, and a hint for winning more.
import icons { Icon }
import widgets/floating
import widgets/menus
import ../planner
import ../rules/advice
import ../rules/presets
import ../rules/remarks
import ../rules/verdict { most_pies }
import ./pie { Pie }

pub view Tally() {
  <div class="tally" class.flawless={planner.pies == most_pies}>
    <Pie is_earned/>
    <p class="total" role="status">
      <strong>"{planner.pies} of {most_pies} mince pies"</strong>
      <small>
        if planner.pies == most_pies {
          " A flawless evening!"
        } else {
          " Each door has three: tune, harmony and ease."
        }
      </small>
    </p>
    <menus.Popover
      class="ghost"
      popup_label="Advice"
      placement={floating.Placement { side: :top, align: :end }}
    >
      view label() { <Icon name={icons.lightbulb}/>"Hint" }
      <Hint/>
    </menus.Popover>
  </div>
}

view Hint() {
  live found = advice.best_change(planner.carol, planner.plan)
  live flawless_route = presets.flawless_plan(planner.carol).route.hosts

  <div class="hint" tabindex="-1">
    if @found is some(best) {
      <p aria-live="polite">{best.text()}</p>
      <button class="primary small" on.click={planner.change(best.change)}>"Do it"</button>
    } else if planner.pies == most_pies {
      <p>"There’s nothing left to mend. Sing it!"</p>
    } else {
      <p>
        "No single change would help, so try something bolder. In one flawless evening, the last three home are {remarks.names(@flawless_route[5..])}."
      </p>
    }
  </div>
}
