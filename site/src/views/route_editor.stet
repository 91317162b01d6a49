// The houses, to drag into the order of the route.
import extra/sortable { Sortable }
import ../planner

pub view RouteEditor() {
  // The key ends any drag when the carol changes.
  <Sortable
    key={planner.carol}
    class="doors route"
    items={planner.plan.route.hosts}
    id={host => host}
    name={host => "{host.title}’s house"}
    label="Route"
    flow={:across}
    on.move={planner.change(:move_house(value.id, value.to.index))}
  >
    view row(host) {
      <span class="house singer-{host.name}">
        <b>"{host.title}’s"</b>
        <small>" in {planner.carol.key_for(host).title}"</small>
      </span>
    }
  </Sortable>
}
