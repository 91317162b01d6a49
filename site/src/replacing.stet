// Puts a whole other plan in the place of a carol's.
import widgets/dialog
import ./planner
import ./rules/carols { Carol }
import ./rules/plan { Plan }
import ./rules/presets

pub action start_over() {
  skip if running

  first = presets.first_plan(planner.carol)
  await offer(planner.carol, first, "Go back to the first plan?", "Start over")
}

pub action give_up() {
  skip if running

  flawless = presets.flawless_plan(planner.carol)
  await offer(planner.carol, flawless, "Show a flawless plan?", "Show it")
}

// The question is asked only if somebody's own plan would be lost.
pub fn offer(carol: Carol, next: Plan, question: Str, accept: Str) {
  if planner.would_lose_work(carol, next) {
    detail = "It will replace your own plan for {carol.title}."
    is_wanted = await dialog.confirm(question, detail: detail, accept: accept, decline: "Keep mine")
    if not is_wanted { return }
  }

  planner.adopt(carol, next)
}
