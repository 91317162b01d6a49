// The line under the street, which has the words while they're being sung.
import ../performance
import ../planner
import ../rules/choir { door_count }
import ../rules/verdict { most_pies }
import ../rules/visit { Visit }

pub view Caption() {
  live visit = planner.visits[planner.door]

  <p class="caption">
    match performance.phase {
      none => <span class="advice">
        "Drag the houses into a route, list who covers each part, and hear how it goes."
      </span>
      some(:walking | :tuning) => "{@visit.host.title}’s house asks for {@visit.key().title} major."
      some(:singing(step)) => <Words visit={@visit} step={step}/>
      some(:parted)
        if planner.door
          == door_count
            - 1 => "Everyone is home, with {planner.pies} of the {most_pies} mince pies."
      some(:parting | :parted) => "Goodnight, {@visit.host.title}."
    }
  </p>
}

// The words go with the melody, so those that it loses are struck out.
view Words(visit: Visit, step: Int) {
  for at, sung in visit.line().steps key at {
    <span
      class.done={at < step}
      class.now={at == step}
      class.lost={not verdict.is_heard(visit, :melody, sung)}
    >
      {sung.syllable.strip_suffix("-") else "{sung.syllable} "}
    </span>
  }
}
