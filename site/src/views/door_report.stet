// What happens at the door that's being looked at.
import icons { Icon }
import ../performance
import ../planner
import ../rules/remarks
import ../rules/verdict { Merit }
import ./pie { Pie }
import ./sheet { Sheet }

pub view DoorReport() {
  live visit = planner.visits[planner.door]
  live found = planner.verdicts[planner.door]
  live complaints = remarks.complaints(@visit)
  live handovers = if planner.door == 0 {
    []
  } else {
    remarks.handovers(planner.visits[planner.door - 1], @visit)
  }

  <section class="report" aria-labelledby="report-title">
    <div class="account">
      <p class="eyebrow">"Door {planner.door + 1}"</p>
      <h2 id="report-title">"At {@visit.host.title}’s house, in {@visit.key().title} major"</h2>
      <ul class="merits">
        for merit in Merit.all {
          <li class.missed={not @found.earns(merit)}>
            <Pie is_earned={@found.earns(merit)}/>
            {merit.title}
            <span class="sr-only">
              if @found.earns(merit) { " earned" } else { " missed" }
            </span>
          </li>
        }
      </ul>
      <ul class="remarks">
        <li>{remarks.on_the_keynote(@visit)}</li>
        for text in @handovers { <li>{text}</li> }
        for remark in @complaints key remark.text { <li class="complaint">{remark.text}</li> }
        if @complaints.is_empty() { <li class="praise">"Not a note is out of place."</li> }
        <li>"{@visit.host.title} says goodnight and goes in."</li>
      </ul>
      <button
        class="hear"
        on.click={
          if performance.program is none { performance.sing_door() } else { performance.stop() }
        }
      >
        if performance.program is none {
          <Icon name={icons.play}/>"Hear this door"
        } else {
          <Icon name={icons.square}/>"Stop"
        }
      </button>
    </div>
    <Sheet visit={@visit} step={performance.step}/>
  </section>
}
