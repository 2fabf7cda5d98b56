// The title, and the ways to another envelope.
import browser
import icons { Icon }
import widgets/tabs
import widgets/toasts
import ../address
import ../rules/puzzle { Level }
import ../session

pub view Header(on.help) {
  live puzzle = session.game.puzzle

  <header>
    <h1>"Folded " <em>"Inside the"</em> " Envelope"</h1>
    <tabs.Tabs
      id="levels"
      class="levels"
      aria-label="Level"
      items={Level.all}
      selected={@puzzle.level}
      on.select={address.go_to_level(value)}
    >
      view label(level) {
        <span class="level">{level.title} <small>" {level.folds} folds"</small></span>
      }
    </tabs.Tabs>
    <nav aria-label="Envelopes">
      <button
        class="ghost icon"
        aria-label="Previous envelope"
        disabled={@puzzle.number == 1}
        on.click={address.go_to(@puzzle.previous())}
      >
        <Icon name={icons.chevron_left}/>
      </button>
      <span class="serial">"No. {@puzzle.number}"</span>
      <button
        class="ghost icon"
        aria-label="Next envelope"
        on.click={address.go_to(@puzzle.next())}
      >
        <Icon name={icons.chevron_right}/>
      </button>
      <button
        class="ghost icon end"
        aria-label="Copy a link"
        data-tip="Copy a link to this envelope"
        on.click={await copy_link()}
      >
        <Icon name={icons.link}/>
      </button>
      <button on.click={on.help()}>"How to play"</button>
    </nav>
  </header>
}

fn copy_link() {
  if await Clipboard.write(browser.window.location.href) {
    toasts.show("Link copied. A friend will get the same envelope, sealed.", kind: :success)
  } else {
    toasts.show("This browser wouldn't copy it. The page's address is the link.", kind: :error)
  }
}
