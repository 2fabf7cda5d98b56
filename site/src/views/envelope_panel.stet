// The sealed envelope, where the player punches.
import widgets/dialog
import ../asking
import ../folding
import ../news
import ../rules/geometry { Spot, all_spots, spot_name }
import ../session
import ./board { Board, Drawing, Hole, Panel, Rulers, SpotButtons, ink }

pub view EnvelopePanel() {
  live envelope = session.game.envelope

  <Panel
    title="The envelope"
    caption="Pick a spot to punch. Some paper lies under the seal."
    id="envelope"
  >
    <Board class="envelope">
      <Drawing label="A sealed envelope">
        <Wrapper/>
        <Rulers/>
        for i, spot in @envelope.creases key i { <Refusal spot={spot}/> }
        for i, punch in @envelope.punches key i {
          <g class="punched {ink(i, punch)}" class.dimmed={news.is_dimmed(i)}>
            <circle class="burst" cx={punch.spot.x} cy={punch.spot.y} r="0.9"/>
            <circle class="rim" cx={punch.spot.x} cy={punch.spot.y} r="0.86"/>
            <Hole at={punch.spot} number={i + 1}/>
          </g>
        }
      </Drawing>
      <SpotButtons verb="Punch" on.pick={folding.punch(value)}/>
    </Board>
    <ul class="legend">
      <li><span class="hit"></span>"Hit"</li>
      <li><span class="miss"></span>"Miss: no paper here"</li>
      <li><span class="crease"></span>"Crease: refused, free"</li>
    </ul>
    <button class="link give-up" on.click={await offer_to_give_up()}>
      "Give up and open the envelope"
    </button>
  </Panel>
}

fn offer_to_give_up() {
  detail = "You'll see how the sheet was folded, and can still cut its snowflake, but for no stars."
  if await dialog.confirm(
    "Open the envelope?",
    detail: detail,
    accept: "Open it",
    decline: "Keep trying",
  ) {
    asking.give_up()
  }
}

// The flaps are curved, so that nobody takes their edges for creases of the sheet.
view Wrapper() {
  <path class="lower-flap" d="M-1.3 25.3Q5 15 12 12.5Q19 15 25.3 25.3Z"/>
  <path class="flap-shadow" d="M-1.4 -1Q2 10.3 12 13.8Q22 10.3 25.4 -1Z"/>
  <path
    class="flap"
    d="M-1.1 -1.5Q-1.5 -1.5 -1.4 -1Q2 9.8 12 13.3Q22 9.8 25.4 -1Q25.5 -1.5 25.1 -1.5Z"
  />
  <g class="seal" transform="translate(12 12)">
    for turn in 0..9 {
      <circle cy="-1.55" r="0.95" transform="rotate({turn * 40 + turn % 3 * 5})"/>
    }
    <circle class="stamp" r="1.95"/>
    for turn in 0..4 { <path d="M0 -1.5V1.5" transform="rotate({turn * 45})"/> }
  </g>
  <path class="dots" d={all_spots().map(spot => "M{spot.x} {spot.y}h0").join("")}/>
}

view Refusal(spot: Spot) {
  <g class="refusal" transform="translate({spot.x} {spot.y})" data-spot={spot_name(spot)}>
    <path d="M0 -0.7L0.7 0L0 0.7L-0.7 0Z"/>
  </g>
}
