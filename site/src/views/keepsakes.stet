// Finished snowflakes: the card that ends a game, the snow behind it, and the window where they
// hang.
import browser
import icons { Icon }
import ../address
import ../collection
import ../drawing/ornament { svg_file, view_box }
import ../drawing/shapes { holes_path }
import ../rules/cutting { Cut }
import ../session
import ../words
import ../workshop
import ./status { Stars }

view Ornament(holes: [Cut], ...svg) {
  <svg class="ornament" viewBox={view_box(holes)} aria-hidden="true" ...>
    <path d={holes_path(holes)}/>
  </svg>
}

pub view ResultCard() {
  live game = session.game

  fn download() {
    Files.download(File([svg_file(@game.flake()).text()], "snowflake-{@game.puzzle.code()}.svg"))
  }

  <section
    class="result"
    id="result"
    aria-label="Result"
    tabindex="-1"
    autofocus={workshop.has_opened}
  >
    <Ornament holes={@game.flake()}/>
    <h2>{@game.puzzle.title()}</h2>
    <div class="rating"><Stars count={@game.stars()}/></div>
    <p>{words.result(@game)}</p>
    <div class="row">
      <button on.click={download()}><Icon name={icons.download}/>"Save the picture"</button>
      <button class="primary" on.click={address.go_to(@game.puzzle.next())}>"Open another"</button>
    </div>
  </section>
}

// The numbers only scatter the flakes, so that no two fall alike.
pub view Snowfall() {
  live flake = session.game.flake()

  <div class="snowfall" aria-hidden="true">
    for i in 0..16 {
      <div
        style.left="{i * 41 % 97}%"
        style.width="{26 + i * 13 % 40}px"
        style.animation-duration="{11 + i * 5 % 9}s"
        style.animation-delay="{-(i * 7 % 11)}s"
      >
        <Ornament holes={@flake}/>
      </div>
    }
  </div>
}

pub view SnowyWindow() {
  if collection.keepsakes.is_empty() { return }
  <section class="window" aria-label="Your window">
    <h2>"Your window"</h2>
    <ul>
      for keepsake in collection.keepsakes.reversed() key keepsake.puzzle.code() {
        <li>
          <a href={address.link_to(keepsake.puzzle)}>
            <Ornament holes={keepsake.holes}/>
            {keepsake.puzzle.title()}
            <Stars count={keepsake.stars}/>
          </a>
        </li>
      }
    </ul>
  </section>
}
