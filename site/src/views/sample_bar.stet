// Shows that the board is only a sample, and lets its time be wound on.
import icons { Icon }
import ../desk
import ../rules/period { minute }

pub view SampleBar() {
  <div class="sample">
    <p><strong>"This is a sample night."</strong>" Tap anything, since none of it is saved."</p>
    <button class="small screen-only" on.click={desk.skip_ahead(5 * minute)}>
      <Icon name={icons.fast_forward}/>"Skip 5 min"
    </button>
    <button class="small screen-only" on.click={desk.leave_sample()}>"Leave the sample"</button>
  </div>
}
