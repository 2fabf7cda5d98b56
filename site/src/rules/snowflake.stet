// Designs the snowflake that's requested. It has all the symmetry of a square, even though the
// folds don't, so it can only use the spots whose holes fall in the right places.
import random
import ./cutting { Cut, Die, die_at, opened }
import ./geometry { Fold, Point, Spot }
import ./packet { Packet }
import ./request_model { holes_left, make_a_plain_snowflake, make_a_snowflake }
import ./request_proofs { has_two_mirrors, order_does_not_matter, two_mirrors_make_eight_arms }

// The points that can be the middle of a snowflake.
pub const hubs: List<Point> = List.filled_by(9, i => Point { x: 10 + i % 3 * 2, y: 10 + i / 3 * 2 })

const most_cuts = 11
const most_cuts_in_a_motif = 4
const fewest_holes = 40
const most_holes = 56

// Between them, these two mirrors make all eight arms.
fn mirrors(hub: Point) -> [Fold; 2] {
  [
    Fold { toward: :right, line: hub.x / 2 },
    Fold { toward: :down_right, line: (hub.x + hub.y) / 2 },
  ]
}

// `first`, and the other cuts that it takes to make its holes symmetrical. It's none if they'd be
// too many, or would fall on a crease, off the sheet, or on each other.
fn motif(packet: Packet, hub: Point, first: Cut) -> List<Cut>? {
  var cuts: List<Cut> = [first], done = 0
  while done < cuts.size {
    if packet.is_crease(cuts[done].spot) or cuts.size > most_cuts_in_a_motif { return none }
    for hole in opened(packet, [cuts[done]]) {
      for mirror in mirrors(hub) {
        image = try Spot.of(mirror.mirror(hole.spot))
        needed = Cut {
          spot: packet.place_of(image),
          die: die_at(packet, image, hole.die.mirrored(mirror.toward)),
        }

        if cuts.has(needed) { continue }
        if cuts.any(cut => cut.spot == needed.spot) { return none }
        cuts.push(needed)
      }
    }

    done += 1
  }

  cuts
}

// Takes motifs of round holes at these spots, for as long as the snowflake has room for them.
fn gather(packet: Packet, hub: Point, spots: [Spot]) -> List<List<Cut>> {
  var motifs = List<List<Cut>>(), cuts = List<Cut>()
  for spot in spots {
    if cuts.any(cut => cut.spot == spot) { continue }
    found = motif(packet, hub, Cut { spot, die: :round }) else continue
    more = cuts + found
    if more.size > most_cuts or opened(packet, more).size > most_holes { continue }
    cuts = more
    motifs.push(found)
  }

  motifs
}

fn hole_count(packet: Packet, motifs: [List<Cut>]) -> Int {
  motifs.sum(cuts => opened(packet, cuts).size)
}

fn is_mirrored(holes: [Cut], mirror: Fold) -> Bool {
  holes.all(
    hole => holes.any(
      image => image.spot == mirror.mirror(hole.spot)
        and image.die == hole.die.mirrored(mirror.toward)
    )
  )
}

fn has_eight_arms(holes: [Cut], hub: Point) -> Bool {
  proved require hubs.has(hub)
  claim if result { has_two_mirrors(holes, hub) }

  [upright, slanted] = mirrors(hub)
  is_mirrored(holes, upright) and is_mirrored(holes, slanted)
}

// The search for cuts isn't proved, so all that it finds has to pass this.
fn is_fit_to_request(packet: Packet, hub: Point, cuts: [Cut]) -> Bool {
  proved require hubs.has(hub)
  claim if result { make_a_snowflake(packet, cuts) }

  holes = opened(packet, cuts)
  if cuts.size > most_cuts or not (fewest_holes <= holes.size <= most_holes) { return false }
  if not has_eight_arms(holes, hub) { return false }
  proof two_mirrors_make_eight_arms(holes, hub)
  proof order_does_not_matter(holes, holes_left(packet, cuts))
  for i, cut in cuts {
    if packet.holes(cut.spot).is_empty() or cuts[..i].any(other => other.spot == cut.spot) {
      return false
    }
  }

  true
}

// The cuts of a snowflake whose holes are all round, if there's a full enough one at this hub.
pub fn plain_cuts(packet: Packet, hub: Point) -> List<Cut>? {
  proved require hubs.has(hub)
  claim if result is some(cuts) { make_a_plain_snowflake(packet, cuts) }

  spots = gather(packet, hub, packet.footprint()).flat_map(cuts => cuts.map(cut => cut.spot))
  cuts = spots.map(spot => Cut { spot, die: :round })
  if is_fit_to_request(packet, hub, cuts) { cuts } else { none }
}

// The petal that points away from the hub.
fn outward_petal(hub: Point, spot: Spot) -> Die {
  (across, down) = (spot.x - hub.x, spot.y - hub.y)
  if across.abs() > 3 * down.abs() { return :level }
  if down.abs() > 3 * across.abs() { return :upright }
  if across * down > 0 { :falling } else { :rising }
}

// Gives a motif of round holes a shape that keeps it symmetrical. Most point outward, like frost.
fn decorate(packet: Packet, hub: Point, plain: [Cut], edit rng: random.Rng) -> List<Cut> {
  spot = plain[0].spot
  home = packet.holes(spot)[0]
  var dies = Die.all.map(die => die)
  rng.shuffle(edit dies)
  if rng.chance(0.6) {
    dies.insert(0, die_at(packet, home, outward_petal(hub, home)))
  }

  for die in dies {
    if motif(packet, hub, Cut { spot, die }) is some(cuts) { return cuts }
  }

  plain
}

// How far a spot's holes are from the hub and from the nearest of the eight arms. Cutting the least
// remote spots first makes a star, and not a square frame.
fn remoteness(packet: Packet, hub: Point, spot: Spot) -> Int {
  home = packet.holes(spot).first() else return 0
  (across, down) = ((home.x - hub.x).abs(), (home.y - hub.y).abs())
  across + down + 3 * min(min(across, down), (across - down).abs())
}

// A hub, and the cuts of a decorated snowflake round it, which may turn out too sparse.
fn sketch(packet: Packet, seed: Int) -> (Point, List<Cut>) {
  claim hubs.has(result.0)

  var rng = random.new(seed)
  spots = packet.footprint()
  hub = hubs.max_by(each => hole_count(packet, gather(packet, each, spots))) else panic("no hubs")
  ranked = spots.map(spot => (remoteness(packet, hub, spot) + rng.below(10), spot))
  var motifs = gather(packet, hub, ranked.sorted_by(pair => pair.0).map(pair => pair.1))
  if hole_count(packet, motifs) < fewest_holes { motifs = gather(packet, hub, spots) }

  var cuts = List<Cut>()
  for plain in motifs { cuts.extend(decorate(packet, hub, plain, edit rng)) }
  (hub, cuts)
}

// The cuts that make a snowflake from this packet. `spare` has those of a plain one.
//
// Accepted folds may leave paper to cut where the envelope has creases. Very rarely, that lures the
// sketch into a snowflake with too few holes.
pub fn design(packet: Packet, seed: Int, spare: [Cut]) -> List<Cut> {
  proved require make_a_snowflake(packet, spare)
  claim make_a_snowflake(packet, result)

  (hub, cuts) = sketch(packet, seed)
  if is_fit_to_request(packet, hub, cuts) { cuts } else { copy spare }
}
