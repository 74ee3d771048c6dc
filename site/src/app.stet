import icons { Icon }
import widgets/dialog
import widgets/shortcuts { Command }
import widgets/tabs
import widgets/toasts
import widgets/tooltips
import ./desk
import ./views/card
import ./views/debrief_list
import ./views/handover { Handover }
import ./views/help { Help }
import ./views/log { ShiftLog }
import ./views/sample_bar { SampleBar }
import ./views/tonight { Tonight }
import ./views/welcome { Welcome }
import ./words

// No handler, action or task can write to storage by any other route.
claim never uses Storage.set except [desk.save]

// Only a reason's own button in the list, or Finish on a card, can mark a debrief done.
claim before desk.save(wanted) {
  if wanted is :apply(:mark_done(debrief), _) { debrief_list.sign_off(debrief) returned _ }
}

claim before desk.save(wanted) {
  if wanted is :apply(:finish_debrief(seat), _) { card.finish(seat) returned _ }
}

claim never uses debrief_list.sign_off except [debrief_list.Owed]
claim never uses card.finish except [card.DebriefButtons]

table Section | label: Str {
  board       | "Board"
  log         | "Log"
  handover    | "Handover"
}

type Shortcut = pick_up | undo | show(Section) | help

const commands: List<Command<Shortcut>> = [
  Command { id: :pick_up, label: "The suggested counselor picked up", keys: "n" },
  Command { id: :undo, label: "Undo", keys: "mod+z" },
  Command { id: :show(:board), label: "Board", keys: "b" },
  Command { id: :show(:log), label: "Log", keys: "l" },
  Command { id: :show(:handover), label: "Handover", keys: "h" },
  Command { id: :help, label: "This help", keys: "?" },
]

var section = Section.board
var shows_help = false
var listener = shortcuts.Listener()

task open_each_shift_on_its_board {
  restart on desk.shift_start

  @section = :board
}

fn run(shortcut: Shortcut) {
  match shortcut {
    :pick_up => if @section == :board and desk.order.first() is some(seat) {
      desk.enter(seat, :start(:call))
    }
    :undo => desk.take_back()
    :show(chosen) => @section = chosen
    :help => @shows_help = true
  }
}

view Page() {
  <div
    class="app dark"
    on.keydown={if not event.repeat and @listener.press(event, commands) is some(id) { run(id) }}
  >
    <Header/>
    <main>
      if desk.is_sample { <SampleBar/> }
      if desk.is_unreadable {
        <p class="alert danger" role="alert">
          "The saved board couldn’t be read. Check the last handover for debriefs that are still owed."
        </p>
      }
      if desk.is_waiting_for_clock {
        <p class="alert danger" role="alert">
          "This device’s clock is behind the last tap, so the board’s time has stopped until {words.clock(desk.now)} on {words.date(desk.now)}. "
          "Calls, recovery and uncovered time aren’t being timed. Check the clock, and if it’s right, end this shift and start another."
        </p>
      }
      if desk.current.shift is some(shift) {
        <tabs.Panel id="sections" class="section">
          match @section {
            :board => if shift.is_over {
              <Welcome/>
            } else {
              <Tonight key={shift.started_at} shift={shift}/>
            }
            :log => <ShiftLog shift={shift}/>
            :handover => <Handover shift={shift}/>
          }
        </tabs.Panel>
      } else {
        <Welcome/>
      }
    </main>
    if @shows_help {
      <Help on.close={@shows_help = false}><shortcuts.Sheet commands={commands}/></Help>
    }
    <dialog.ConfirmDialog/>
    <toasts.ToastList/>
    <tooltips.Tooltips/>
  </div>
}

view Header() {
  <header>
    <h1><Icon name={icons.moon_star}/>"Night Line"</h1>
    if desk.current.shift is not none {
      <tabs.Tabs
        id="sections"
        class="sections screen-only"
        aria-label="Sections"
        items={Section.all}
        selected={@section}
        on.select={@section = value}
      >
        view label(item) { {item.label} }
      </tabs.Tabs>
    }
    <div class="tools screen-only">
      <button class="ghost" disabled={not desk.can_undo} on.click={desk.take_back()}>
        <Icon name={icons.undo_2}/>"Undo"
      </button>
      <button
        class="ghost icon"
        aria-label="Help"
        data-tip="How the board decides"
        on.click={@shows_help = true}
      >
        <Icon name={icons.info}/>
      </button>
      <span class="clock">{words.clock(desk.clock)}</span>
    </div>
  </header>
}
