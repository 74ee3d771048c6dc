import icons { Icon }
import widgets/toasts
import widgets/tooltips
import ./desk
import ./views/practice_bar { PracticeBar }
import ./views/tonight { Tonight }
import ./views/welcome { Welcome }
import ./words

view Page() {
  <div class="app dark">
    <header>
      <h1><Icon name={icons.moon_star}/>"Night Line"</h1>
      <div class="tools">
        <button class="ghost" disabled={not desk.can_undo} on.click={desk.take_back()}>
          <Icon name={icons.undo_2}/>"Undo"
        </button>
        <span class="clock">{words.clock(desk.clock)}</span>
      </div>
    </header>
    <main>
      if desk.is_practice { <PracticeBar/> }
      if desk.is_unreadable {
        <p class="alert danger" role="alert">
          "The saved board couldn’t be read. Check the last handover for debriefs that are still owed."
        </p>
      }
      if desk.current.shift is some(shift) and not shift.is_over {
        <Tonight shift={shift}/>
      } else {
        <Welcome/>
      }
    </main>
    <toasts.ToastList/>
    <tooltips.Tooltips/>
  </div>
}
