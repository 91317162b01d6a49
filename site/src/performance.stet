// Sings the evening aloud, and keeps track of how far it has got.
import widgets/toasts
import ./planner
import ./rules/choir { Door, door_count }
import ./rules/visit { Visit }
import ./sound/schedule { Phase }
import ./sound/soundtrack
import ./sound/speaker { Speaker }

pub type Program = whole_evening | one_door

// What's being sung, if anything.
pub var program: Program? = none

// How far the visit to the door that's being looked at has got. It stays at :parted after the last
// door of an evening.
pub var phase: Phase? = none

// The position of the step that's being sung.
pub live step: Int? = if @phase is some(:singing(at)) { some(at) } else { none }

pub fn sing_evening() { perform(:whole_evening, 0) }

pub fn sing_door() { perform(:one_door, planner.door) }

pub fn stop() {
  perform.stop()
  if @program is not none { Speaker.hush() }
  @program = none
  @phase = none
}

// Looks at a door. If there's singing, it skips to there.
pub fn go_to(door: Door) {
  if @program is some(current) { return perform(current, door) }
  @phase = none
  planner.look_at(door)
}

// If a plan changed in the middle of its evening, somebody who had gone in could be heard again.
task stop_at_any_change {
  restart on planner.carol, planner.plan

  stop()
}

action perform(chosen: Program, first: Door) {
  restart if running

  // What's played is the sound that was just made, for the door that the page has just turned to.
  claim before soundtrack.render(visit) {
    last planner.look_at(door) returned _ and visit.door == door
  }

  claim before Speaker.play(sound) {
    last soundtrack.render returned mixed and identical(mixed, sound)
  }

  @program = chosen
  last = if chosen == :whole_evening { door_count - 1 } else { first }
  for door in first..=last {
    planner.look_at(door)
    @phase = :walking
    visit = copy planner.visits[door]
    if not Speaker.play(soundtrack.render(visit)) and door == first {
      toasts.show("This browser can’t make sound, so the carolers will mime.", kind: :warning)
    }

    await follow(visit)
  }

  // If the browser held the sound up, as it does for a phone call, there's still some left to play.
  Speaker.hush()
  @program = none
  if chosen == :one_door { @phase = none }
}

// This sleeps rather than waits for frames, so that the singing goes on in a hidden tab.
fn follow(visit: Visit) {
  began = Clock.monotonic()
  loop {
    await sleep(25ms)
    seconds = F64((Clock.monotonic() - began).ms()) / 1000.0
    @phase = schedule.phase_at(visit, seconds)
    if seconds >= schedule.duration(visit) { return }
    Speaker.keep_up(seconds)
  }
}
