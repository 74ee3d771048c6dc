import icons { Icon }
import widgets/dialog
import widgets/tabs
import widgets/toasts
import widgets/tooltips
import ./desk
import ./views/handover { Handover }
import ./views/log { ShiftLog }
import ./views/practice_bar { PracticeBar }
import ./views/tonight { Tonight }
import ./views/welcome { Welcome }
import ./words

table Section | label: Str {
  board       | "Board"
  log         | "Log"
  handover    | "Handover"
}

var section = Section.board

live shift_start = desk.current.shift?.started_at

task open_each_shift_on_its_board {
  restart on @shift_start

  @section = :board
}

view Page() {
  <div class="app dark">
    <Header/>
    <main>
      if desk.is_practice { <PracticeBar/> }
      if desk.is_unreadable {
        <p class="alert danger" role="alert">
          "The saved board couldn’t be read. Check the last handover for debriefs that are still owed."
        </p>
      }
      if desk.current.shift is some(shift) {
        <tabs.Panel id="sections" class="section">
          match @section {
            :board => if shift.is_over { <Welcome/> } else { <Tonight shift={shift}/> }
            :log => <ShiftLog shift={shift}/>
            :handover => <Handover shift={shift}/>
          }
        </tabs.Panel>
      } else {
        <Welcome/>
      }
    </main>
    <dialog.ConfirmDialog/>
    <toasts.ToastList/>
    <tooltips.Tooltips/>
  </div>
}

view Header() {
  <header>
    <h1><Icon name={icons.moon_star}/>"Night Line"</h1>
    if desk.current.shift is not none {
      <tabs.Tabs
        id="sections"
        class="sections screen-only"
        aria-label="Sections"
        items={Section.all}
        selected={@section}
        on.select={@section = value}
      >
        view label(item) { {item.label} }
      </tabs.Tabs>
    }
    <div class="tools screen-only">
      <button class="ghost" disabled={not desk.can_undo} on.click={desk.take_back()}>
        <Icon name={icons.undo_2}/>"Undo"
      </button>
      <span class="clock">{words.clock(desk.clock)}</span>
    </div>
  </header>
}
