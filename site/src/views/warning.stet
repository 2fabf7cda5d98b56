// The warning that something hasn't been saved.
import ../session

pub view Warning() {
  if not session.shows_warning { return }
  <p role="alert">
    <span>"Your changes couldn't be saved on this device."</span>
    " "
    <button class="link" on.click={session.dismiss_warning()}>"Dismiss"</button>
  </p>
}
