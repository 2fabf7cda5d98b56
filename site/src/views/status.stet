// The latest news, and the score.
import icons { Icon }
import ../folding
import ../news
import ../session
import ../words { Notice }
import ../workshop

pub view Status() {
  live game = session.game
  live about_the_game = news.latest else words.prompt(@game)
  live is_aiming_news = folding.aim is not none and not folding.has_just_punched
  live notice = if workshop.is_opening {
    Notice { text: "Opening it out…" }
  } else if @is_aiming_news and not @game.envelope.punches.is_empty() {
    words.while_aiming(@game.envelope.punches, folding.trial)
  } else {
    @about_the_game
  }

  <div class="status-bar">
    <p role="status" data-tone={@notice.tone.name}>{@notice.text}</p>
    <div class="score">
      <span class="cost">
        <b>{@game.envelope.cost().with_noun("punch", "punches")}</b>" par {@game.puzzle.level.par}"
      </span>
      <Stars count={@game.stars()}/>
    </div>
  </div>
}

pub view Stars(count: Int) {
  <span class="stars" role="img" aria-label={count.with_noun("star", "stars")}>
    for i in 0..3 {
      <span class.earned={i < count}><Icon name={icons.star}/></span>
    }
  </span>
}
