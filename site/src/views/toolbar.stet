import icons { Icon }
import widgets/menus
import ../sharing
import ../performance
import ../planner
import ../replacing

pub view Toolbar() {
  <div class="toolbar">
    <button
      class="primary sing"
      on.click={
        if performance.program is none { performance.sing_evening() } else { performance.stop() }
      }
    >
      if performance.program is none {
        <Icon name={icons.play}/>"Sing the evening"
      } else {
        <Icon name={icons.square}/>"Stop singing"
      }
    </button>
    <button
      class="ghost icon"
      aria-label="Undo"
      data-tip="Undo"
      disabled={not planner.can_undo}
      on.click={planner.undo_change()}
    >
      <Icon name={icons.undo_2}/>
    </button>
    <button
      class="ghost icon"
      aria-label="Redo"
      data-tip="Redo"
      disabled={not planner.can_redo}
      on.click={planner.redo_change()}
    >
      <Icon name={icons.redo_2}/>
    </button>
    <menus.Menu class="ghost icon" aria-label="More">
      view label() { <Icon name={icons.ellipsis}/> }
      <menus.MenuItem on.click={sharing.copy_link()}>"Copy a link to this plan"</menus.MenuItem>
      <menus.MenuItem on.click={replacing.start_over()}>"Start over"</menus.MenuItem>
      <menus.MenuItem on.click={replacing.give_up()}>
        "Give up, and show a flawless plan"
      </menus.MenuItem>
    </menus.Menu>
  </div>
}
