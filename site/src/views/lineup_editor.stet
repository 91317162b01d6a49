// A part's lead and its understudies, and the octave that each sings it at.
import icons { Icon }
import extra/sortable { Sortable }
import widgets/menus
import ../planner
import ../rules/choir { Part, Singer }
import ../rules/music { Octave }

pub view LineupEditor(part: Part) {
  live lineup = planner.plan.lineup(part)

  <div class="lineup" role="group" aria-label={part.title}>
    <h2>{part.title}</h2>
    <span class="lead-chip">
      <LeadChoice part={part} lead={@lineup.lead()}/>
      <OctaveChoice part={part} singer={@lineup.lead()}/>
    </span>
    if @lineup.singers.size > 1 {
      <span class="then">"then"</span>
      <Understudies part={part} singers={@lineup.understudies()}/>
    }
    <UnderstudyChoice part={part} listed={@lineup.singers}/>
  </div>
}

view LeadChoice(part: Part, lead: Singer) {
  <menus.Select class="lead singer-{lead.name}" aria-label="{part.title} lead: {lead.title}">
    view label() { {lead.title} }
    <MenuHeading>"Who leads the {part.name}?"</MenuHeading>
    for singer in Singer.all {
      <menus.Option selected={singer == lead} on.click={planner.change(:set_lead(part, singer))}>
        <Candidate singer={singer} part={part}/>
      </menus.Option>
    }
  </menus.Select>
}

view Understudies(part: Part, singers: List<Singer>) {
  // The key ends any drag when the carol changes.
  <Sortable
    key={planner.carol}
    class="understudies"
    items={singers}
    id={singer => singer}
    name={singer => "{singer.title} as {part.name} understudy"}
    label="{part.title} understudies"
    flow={:across}
    on.move={planner.change(:place_understudy(part, value.id, value.to.index))}
  >
    view row(singer) {
      <b class="name singer-{singer.name}">{singer.title}</b>
      // The menu opens inside the chip, where a press would otherwise begin a drag.
      <span role="presentation" on.pointerdown={event.stop_propagation()}>
        <OctaveChoice part={part} singer={singer}/>
      </span>
      <button
        class="plain drop"
        aria-label="Remove {singer.title} from the {part.name}"
        on.click={
          planner.change(:drop_understudy(part, singer))
          Window.focus("add-{part.name}")
        }
      >
        <Icon name={icons.x}/>
      </button>
    }
  </Sortable>
}

view UnderstudyChoice(part: Part, listed: List<Singer>) {
  live unlisted = Singer.all.filter(singer => not listed.has(singer))

  <menus.Menu id="add-{part.name}" class="add" aria-label="Add an understudy for the {part.name}">
    view label() {
      <Icon name={icons.plus}/>
      if listed.size == 1 { "understudy" }
    }
    <MenuHeading>
      if @unlisted.is_empty() {
        "Everyone is listed already."
      } else {
        "Who else could cover the {part.name}?"
      }
    </MenuHeading>
    for singer in @unlisted {
      <menus.MenuItem on.click={planner.change(:place_understudy(part, singer, listed.size))}>
        <Candidate singer={singer} part={part}/>
      </menus.MenuItem>
    }
  </menus.Menu>
}

view OctaveChoice(part: Part, singer: Singer) {
  live chosen = planner.plan.lineup(part).octave_of(singer)

  <menus.Select
    class="plain octave"
    class.moved={@chosen != :as_written}
    aria-label="{singer.title}’s octave in the {part.name}: {@chosen.title}"
    data-tip="Sings it {@chosen.title}"
  >
    view label() {
      match @chosen {
        :up => <Icon name={icons.arrow_up}/>
        :as_written => <Icon name={icons.chevrons_up_down}/>
        :down => <Icon name={icons.arrow_down}/>
      }
      if @chosen != :as_written { "8" }
    }
    <MenuHeading>"How does {singer.title} sing the {part.name}?"</MenuHeading>
    for octave in Octave.all {
      <menus.Option
        selected={octave == @chosen}
        on.click={planner.change(:set_octave(part, singer, octave))}
      >
        <span class="setting" data-octave={octave.name}>
          <span>"{octave.title} "</span>
          <Fit singer={singer} part={part} octave={octave}/>
        </span>
      </menus.Option>
    }
  </menus.Select>
}

view MenuHeading(children: view()) {
  <p class="menu-heading" role="presentation">
    <b>children()</b>
    <small>"✓ in range at that door, ✕ out of range, · gone home"</small>
  </p>
}

// A singer, and how they would manage this part at the octave that they have in it.
view Candidate(singer: Singer, part: Part) {
  live octave = planner.plan.lineup(part).octave_of(singer)

  <span class="candidate singer-{singer.name}" data-singer={singer.name}>
    <b>{singer.title}</b>
    <small>
      " {singer.voice} "
      if @octave != :as_written { <em>"{@octave.title} "</em> }
    </small>
    <Fit singer={singer} part={part} octave={@octave}/>
  </span>
}

// A mark for each door, which says whether the singer would have its whole line in range.
view Fit(singer: Singer, part: Part, octave: Octave) {
  live suited = planner.visits
    .filter(visit => visit.present.has(singer))
    .map(visit => visit.suits(singer, part, octave))

  <span
    class="fit"
    role="img"
    aria-label="in range at {@suited.count(it => it)} of {@suited.size.with_noun("door", "doors")}"
  >
    for door in 0..planner.visits.size {
      match @suited.get(door) {
        some(true) => <i class="suits">"✓"</i>
        some(false) => <i class="strains">"✕"</i>
        none => <i>"·"</i>
      }
    }
  </span>
}
