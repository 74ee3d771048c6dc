import icons { Icon }
import widgets/toasts
import ./desk
import ./views/tonight { Tonight }
import ./views/welcome { Welcome }
import ./words

view Page() {
  <div class="app dark">
    <header>
      <h1><Icon name={icons.moon_star}/>"Night Line"</h1>
      <div class="tools">
        <span class="clock">{words.clock(desk.clock)}</span>
      </div>
    </header>
    <main>
      if desk.current.shift is some(shift) and not shift.is_over {
        <Tonight shift={shift}/>
      } else {
        <Welcome/>
      }
    </main>
    <toasts.ToastList/>
  </div>
}
