// What the page shows while no shift is running.
import icons { Icon }
import ../desk
import ./debrief_list { DebriefList }
import ./setup { Setup }

pub view Welcome() {
  <div class="welcome">
    <section class="pitch">
      <h2>"Hard calls don’t fall evenly."</h2>
      <p>
        "Tap calls as they start and end. The board keeps track of who’s carrying the night, so that you can share it out."
      </p>
      <ul>
        <li data-tone="free">
          <Icon name={icons.phone_incoming}/>"Suggests who should answer next"
        </li>
        <li data-tone="recovery">
          <Icon name={icons.shield}/>"Protects recovery after a hard call"
        </li>
        <li data-tone="on_break"><Icon name={icons.coffee}/>"Finds openings for overdue breaks"</li>
        <li data-tone="heavy">
          <Icon name={icons.heart_handshake}/>"Lists each debrief until it’s done"
        </li>
      </ul>
      <button on.click={desk.start_sample()}>
        <Icon name={icons.play}/>"Try a sample night"
      </button>
      <small class="muted">
        "Nothing about callers is recorded, and nothing leaves this browser."
      </small>
    </section>
    <div class="stack">
      if desk.is_sample {
        <div class="panel">
          <h2>"The sample night is over"</h2>
          <button class="primary" on.click={desk.leave_sample()}>"Set up a real shift"</button>
        </div>
      } else {
        <Setup/>
      }
      if not desk.owed.is_empty() { <DebriefList/> }
    </div>
  </div>
}
