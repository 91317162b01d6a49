// The street, with the houses in the order of the route and the carolers at the current door.
import browser
import page
import extra/sortable/dragging
import ../performance
import ../planner
import ../rules/choir { Door, Singer, door_count }
import ../rules/remarks
import ../rules/route { Route }
import ./caroler { Caroler }
import ./scenery { House, Scenery }

// The houses fill the last two thirds of the picture, above the score's eight columns.
fn door_x(door: Int) -> Int { 450 + 100 * door }

fn nearest_door(x: F64) -> Door { ((x - 400.0) / 100.0).to_int_clamped(0, door_count - 1) }

const width = 1200.0
const shoulder_room = 36
const doorstep_y = 172
const road_y = 226

live visit = planner.visits[planner.door]
live is_host_leaving = performance.phase is some(:parting | :parted)
live is_door_open = performance.phase is some(:tuning | :singing(_) | :parting)

// Those who stand in the road, with the high voices on the left.
live party = Singer.all.filter(
  singer => @visit.present.has(singer) and not (singer == @visit.host and @is_host_leaving)
)

live description = if @party.is_empty() {
  "The street is empty."
} else {
  "Outside {@visit.host.title}’s house: {remarks.names(@party)}."
}

// A house that's being dragged, and where it is in the picture.
data Held { host: Singer, x: F64 }

var held: Held? = none

live drag = dragging.drag<Singer>(
  on.lift: lift(value),
  on.follow: hold(@held?.host else return),
  on.drop: put_down(),
  on.cancel: @held = none,
)

// The route as it would be if the house were put down now.
live shown_route = route_with(@held)

fn route_with(moving: Held?) -> Route {
  var route = copy planner.plan.route
  if moving is some(house) { route.move(house.host, nearest_door(house.x)) }
  route
}

fn lift(host: Singer) {
  // Otherwise letting go of the house would count as a click on it.
  @drag.capture_in(document.element("div#street"))
  hold(host)
}

fn hold(host: Singer) {
  picture = page.rect(".street svg") else return
  x = (@drag.pointer.x - picture.x) * width / picture.width
  @held = Held { host, x: x.clamp(F64(door_x(0)), F64(door_x(door_count - 1))) }
}

fn put_down() {
  house = @held.take() else return
  planner.change(:move_house(house.host, nearest_door(house.x)))
}

fn cancel_drag() {
  @drag.stop()
  @held = none
}

task cancel_on_escape {
  run while @held is not none

  await Window.wait_for_key("Escape")
  cancel_drag()
}

// A drag belongs to the carol that it began in, even if it's only a press so far.
task cancel_on_change_of_carol {
  restart on planner.carol

  cancel_drag()
}

pub view Street() {
  <div
    id="street"
    class="street"
    style.--door={planner.door}
    on.touchmove={if @drag.is_lifted { event.prevent_default() }}
  >
    <svg viewBox="0 0 {width} 246" role="img" aria-label={@description}>
      <Scenery/>
      // Both loops keep one order, so that whatever moves can slide to its new place.
      for singer in Singer.all { <HouseOnRoute host={singer}/> }
      for singer in Singer.all { <CarolerOnRoute singer={singer}/> }
    </svg>
    <div class="snowfall"></div>
    <div class="snowfall far"></div>
  </div>
}

view HouseOnRoute(host: Singer) {
  live door = @shown_route.door_of(host)
  live held_x: F64? = if @held is some(house) and house.host == host { some(house.x) } else { none }

  <g
    class="plot"
    class.held={@held_x is not none}
    role="presentation"
    style.translate="{@held_x else F64(door_x(@door))}px {doorstep_y}px"
    on.pointerdown={@drag.begin(host, event.handle)}
    on.click={performance.go_to(@door)}
  >
    <House
      host={host}
      wanted={planner.carol.key_for(host)}
      is_open={@door == planner.door and @is_door_open}
      is_home={
        @door < planner.door or (@door == planner.door and performance.phase is some(:parted))
      }
    />
  </g>
}

view CarolerOnRoute(singer: Singer) {
  live place = @party.find(singer)
  live x = if @place is some(at) {
    door_x(planner.door) + shoulder_room * (2 * at + 1 - @party.size) / 2
  } else {
    door_x(planner.plan.route.door_of(singer))
  }

  live notes = @visit.notes_of(singer)

  <g
    class="walker"
    class.indoors={@place is none}
    class.walking={performance.phase is some(:walking)}
    style.translate="{@x}px {if @place is none { doorstep_y } else { road_y }}px"
  >
    <Caroler
      singer={singer}
      has_part={not @notes.is_empty()}
      note={if performance.step is some(step) { @notes.get(step) } else { none }}
    />
  </g>
}
