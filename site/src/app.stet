import widgets/dialog
import widgets/shortcuts
import widgets/tabs
import widgets/toasts
import widgets/tooltips
import ./planner
import ./rules/carols { Carol }
import ./rules/plan_code
import ./rules/visit { Visit }
import ./sound/soundtrack
import ./sound/speaker { BrowserSpeaker, Speaker }
import ./sound/voice
import ./views/caption { Caption }
import ./views/door_report { DoorReport }
import ./views/guide { Guide }
import ./views/overview { Overview }
import ./views/roster { Roster }
import ./views/street { Street }

with Speaker = BrowserSpeaker {}

// Every visit that the page draws or sings is one of an evening's, whose rules are proved.
claim never uses Visit.new except [visit.evening]

// All that the page plays is a visit's soundtrack, just as it was mixed.
claim before BrowserSpeaker.play(_, sound) {
  any soundtrack.render returned mixed { identical(mixed, sound) }
}

// Nothing goes around the mix or the speaker's port.
claim never uses voice.sing except [soundtrack.render]
claim never uses voice.hum except [soundtrack.render]
claim never uses voice.sing_note except [voice.sing]
claim never uses voice.intone except [voice.sing_note, voice.hum]
claim never uses speaker.start except [BrowserSpeaker.play]

// Undo doesn't outlast a reload, so nobody's own plan is replaced without their yes.
claim before planner.adopt(carol, next) {
  planner.would_lose_work(carol, next) returned false or dialog.confirm returned true
}

// Otherwise a plan is saved only by an edit, an undo or a redo.
claim never uses planner.keep except [
  planner.adopt,
  planner.change,
  planner.undo_change,
  planner.redo_change,
]

// All that the page copies is a plan's link, just as it was made.
claim before Clipboard.write(copied) {
  any plan_code.link_to returned link { link == copied }
}

type Shortcut = undo | redo

const commands = [
  shortcuts.Command { id: Shortcut.undo, label: "Undo", keys: "mod+z" },
  shortcuts.Command { id: Shortcut.redo, label: "Redo", keys: "mod+shift+z" },
]

view Page() {
  var listener = shortcuts.Listener()

  <main
    class="dark"
    on.keydown={match @listener.press(event, commands) {
      some(:undo) => planner.undo_change()
      some(:redo) => planner.redo_change()
      none => {}
    }}
  >
    <header class="masthead">
      <hgroup>
        <h1>"The Dwindling Carolers"</h1>
        <p>"Eight set out, and one goes indoors at every stop. Can you keep the harmony alive?"</p>
      </hgroup>
      <tabs.Tabs
        id="carols"
        aria-label="Carol"
        items={Carol.all}
        selected={planner.carol}
        on.select={planner.choose_carol(value)}
      >
        view label(carol) { {carol.title} <small>{carol.difficulty}</small> }
      </tabs.Tabs>
    </header>
    <tabs.Panel id="carols">
      <Street/>
      <Caption/>
      <Overview/>
      <DoorReport/>
      <div class="reference">
        <Guide/>
        <Roster/>
      </div>
    </tabs.Panel>
    <dialog.ConfirmDialog/>
    <toasts.ToastList/>
    <tooltips.Tooltips/>
  </main>
}
