// Links that carry a plan.
import browser
import router
import widgets/toasts
import ./planner
import ./replacing
import ./rules/carols { Carol }
import ./rules/plan_code

pub action copy_link() {
  skip if running

  page_address = "{window.location.origin}{window.location.pathname}"
  link = plan_code.link_to(page_address, planner.carol, planner.plan)
  if await Clipboard.write(link) {
    toasts.show("The link is copied.", kind: :success)
  } else {
    toasts.show("This browser wouldn’t copy the link. It’s {link}", duration: 0s)
  }
}

task open_link {
  code = router.query("plan") else return
  name = router.query("carol") else ""

  // Otherwise a reload would bring the link's plan back over any changes.
  router.replace("?")
  (some(carol), some(shared)) = (Carol.from_name(name), plan_code.parse(code))
    else return toasts.show("That link doesn’t hold a whole plan.", kind: :warning)

  await replacing.offer(carol, shared, "Open the plan in this link?", "Open it")
}
