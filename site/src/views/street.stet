// The street, with the houses in the order of the route and the carolers at the current door.
import ../performance
import ../planner
import ../rules/choir { Singer }
import ../rules/remarks
import ./caroler { Caroler }
import ./scenery { House, Scenery }

// The houses fill the last two thirds of the picture, above the score's eight columns.
fn door_x(door: Int) -> Int { 450 + 100 * door }

const shoulder_room = 36
const doorstep_y = 172
const road_y = 226

live visit = planner.visits[planner.door]
live is_host_leaving = performance.phase is some(:parting | :parted)
live is_door_open = performance.phase is some(:tuning | :singing(_) | :parting)

// Those who stand in the road, with the high voices on the left.
live party = Singer.all.filter(
  singer => @visit.present.has(singer) and not (singer == @visit.host and @is_host_leaving)
)

live description = if @party.is_empty() {
  "The street is empty."
} else {
  "Outside {@visit.host.title}’s house: {remarks.names(@party)}."
}

pub view Street() {
  <div class="street" style.--door={planner.door}>
    <svg viewBox="0 0 1200 246" role="img" aria-label={@description}>
      <Scenery/>
      // Both loops keep one order, so that whatever moves can slide to its new place.
      for singer in Singer.all { <HouseOnRoute host={singer}/> }
      for singer in Singer.all { <CarolerOnRoute singer={singer}/> }
    </svg>
    <div class="snowfall"></div>
    <div class="snowfall far"></div>
  </div>
}

view HouseOnRoute(host: Singer) {
  live door = planner.plan.route.door_of(host)

  <g
    class="plot"
    role="presentation"
    style.translate="{door_x(@door)}px {doorstep_y}px"
    on.click={performance.go_to(@door)}
  >
    <House
      host={host}
      wanted={planner.carol.key_for(host)}
      is_open={@door == planner.door and @is_door_open}
      is_home={
        @door < planner.door or (@door == planner.door and performance.phase is some(:parted))
      }
    />
  </g>
}

view CarolerOnRoute(singer: Singer) {
  live place = @party.find(singer)
  live x = if @place is some(at) {
    door_x(planner.door) + shoulder_room * (2 * at + 1 - @party.size) / 2
  } else {
    door_x(planner.plan.route.door_of(singer))
  }

  live notes = @visit.notes_of(singer)

  <g
    class="walker"
    class.indoors={@place is none}
    class.walking={performance.phase is some(:walking)}
    style.translate="{@x}px {if @place is none { doorstep_y } else { road_y }}px"
  >
    <Caroler
      singer={singer}
      has_part={not @notes.is_empty()}
      note={if performance.step is some(step) { @notes.get(step) } else { none }}
    />
  </g>
}
