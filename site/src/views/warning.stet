// The warning that something hasn't been saved.
import ../archive

pub view Warning() {
  if not archive.is_all_saved { <Alert/> }
}

// A dismissal lasts until the next failure, or until all is saved and this view goes.
view Alert() {
  var failures_dismissed: Int? = none

  if @failures_dismissed == archive.failures { return }
  <p role="alert">
    <span>"Your changes couldn't be saved on this device."</span>
    " "
    <button class="link" on.click={@failures_dismissed = archive.failures}>"Dismiss"</button>
  </p>
}
