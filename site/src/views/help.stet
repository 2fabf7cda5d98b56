// The rules, beside a sheet that folds itself, is punched, and opens again.
import widgets/dialog
import ../drawing/pose { Pose }
import ../rules/cutting { Cut, opened }
import ../rules/geometry { Fold, spot_at }
import ../rules/packet { Packet }
import ./mat { Mat }

// `children` is the list of keyboard shortcuts.
pub view Help(on.close, children: view()) {
  <dialog.Dialog class="help" aria-label="How to play" on.close={on.close()}>
    <h2 tabindex="-1" autofocus>"How to play"</h2>
    <div class="halves">
      <div><Demonstration/>children()</div>
      <ol>
        <li>
          <b>"Punch the envelope. "</b>
          "You get one hole in each layer under that spot, shown on the flat copy. A miss tells you where the paper isn't. A punch on a crease is refused, and is free."
        </li>
        <li>
          <b>"Find the mirrors. "</b>
          "A crease runs halfway between two holes of one punch, along the grid or diagonally."
        </li>
        <li>
          <b>"Fold your own sheet "</b>
          "until each dot lands in its own ring, and then check. Any folds that give the same holes at every allowed spot are right. A wrong guess counts as two punches, and makes one that shows the difference."
        </li>
        <li>
          <b>"Cut the snowflake "</b>
          "that's requested. Par or better earns three stars, and up to three over par earns two."
        </li>
        <li>
          <b>"Stuck? Take a hint. "</b>
          "It keeps as many of your folds as it can and gives the next, which Follow makes for you. While you cut, it marks the first spot that's wrong. Each new hint takes a star, but never the last. A new hint for the next step takes a star even if all is right so far. A press is free when your folds would already be accepted, or your cuts are complete and right. It's free to see a hint again. When the button reads “Free hint”, pressing it won't cost a star. Plain “Hint” promises nothing."
        </li>
      </ol>
    </div>
    <footer><button class="primary" on.click={on.close()}>"Got it"</button></footer>
  </dialog.Dialog>
}

const folds = [Fold { toward: :right, line: 5 }, Fold { toward: :up_left, line: -13 }]
const holes = opened(Packet.of(folds), [Cut { spot: spot_at(8, 3), die: :round }])

view Demonstration() {
  // The film loops every nine seconds. It rests on the opened sheet for those who prefer less
  // motion.
  var seconds = 7.0
  live amount = (@seconds - 0.5).clamp(0.0, 2.0) - (@seconds - 4.5).clamp(0.0, 2.0)
  live is_punched = @seconds >= 3.2

  task roll {
    if Window.matches_media("(prefers-reduced-motion: reduce)") { return }
    start = await Window.next_frame()
    loop {
      @seconds = (await Window.next_frame() - start) / 1000.0 % 9.0
    }
  }

  <figure>
    <Mat pose={Pose.partway(folds, @amount)} holes={if @is_punched { holes } else { [] }}/>
    <figcaption>
      if @is_punched { "One punch makes {holes.size} holes." } else { "The sheet is folded twice." }
    </figcaption>
  </figure>
}
