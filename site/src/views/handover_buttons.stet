// Copies or prints the handover, and ends the shift.
import icons { Icon }
import widgets/dialog
import widgets/toasts
import ../desk
import ../report
import ../rules/shift { Shift }

pub view HandoverButtons(shift: Shift) {
  <div class="row screen-only">
    <button on.click={copy_text(report.write(shift, desk.owed, desk.now, desk.is_sample))}>
      <Icon name={icons.clipboard}/>"Copy as text"
    </button>
    <button on.click={Window.print()}><Icon name={icons.printer}/>"Print"</button>
    if not shift.is_over {
      <button class="primary" on.click={end_shift()}>
        <Icon name={icons.sunrise}/>"End the shift"
      </button>
    }
  </div>
}

action copy_text(text: Text) {
  skip if running

  if await Clipboard.write(text) {
    toasts.show("The handover is copied.", kind: :success)
  } else {
    toasts.show("This browser wouldn’t copy it. Try printing it.", kind: :error)
  }
}

action end_shift() {
  skip if running

  detail = "Its clock stops, any breaks end, and any debrief in progress is cut short. Debriefs that are owed stay listed."
  if await dialog.confirm("End the shift?", detail: detail, accept: "End it") {
    desk.apply(:end_shift)
  }
}

// Another tab may replace the shift while the question is open.
task withdraw_the_question {
  restart on desk.shift_start

  end_shift.stop()
}
