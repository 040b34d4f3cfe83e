// Makes up an aircraft. Its parts fill a long box, and each is wired to a few that are near it. A
// few wires run far, and a few buses join hundreds of parts.
import parallel
import random { Rng }
import ./hypergraph { Hypergraph, Part }
import ./nets { Nets, sort_and_dedup }

// There are under four pins for each part on average, which keeps the pins within their limit.
pub type PartCount = Int where 2 <= it <= hypergraph.max_count / 5

const length_over_width = 8
const nets_per_piece = 16_384

// Places are numbered along each row, then up each cross section, and then from nose to tail.
type Fuselage { width: Int, part_at: List<Part> }

// `reach` is how many places a net's pins may be from its first, in each direction.
type NetShape { pin_count: Int, reach: Int, weight: Int }

pub fn generate(part_count: PartCount, seed: u64) -> Hypergraph {
  var rng = random.new(seed)
  fuselage = Fuselage(part_count, edit rng)
  part_weights = List.filled_by(part_count, _ => draw_part_weight(edit rng))

  // One net starts at each place. Each piece has its own generator, so any thread can make it.
  pieces = parallel.filled_by(part_count.ceil_div(nets_per_piece), piece => {
    var nets = Nets(), pins = List<Part>(), piece_rng = random.stream(seed, piece + 1)
    for place in piece * nets_per_piece..min((piece + 1) * nets_per_piece, part_count) {
      shape = draw_net_shape(fuselage.width, edit piece_rng)
      fuselage.draw_pins(place, shape, edit piece_rng, edit pins)
      if pins.size > 1 { nets.add(shape.weight, pins) }
    }

    nets
  })

  Hypergraph(part_weights, Nets.joined(pieces))
}

// The parts are shuffled, so that their numbers don't give a good plan away.
fn Fuselage.new(part_count: PartCount, edit rng: Rng) -> Fuselage {
  var width = 1
  while length_over_width * width * width * width < part_count { width += 1 }
  var part_at = List.filled_by(part_count, part => Part(part))
  rng.shuffle(edit part_at)
  Fuselage { width, part_at }
}

fn Fuselage.draw_pins(self, place: Int, shape: NetShape, edit rng: Rng, edit pins: List<Part>) {
  pins.clear()
  pins.push(@part_at[place])
  length = @part_at.size.ceil_div(@width * @width)
  for _ in 1..shape.pin_count {
    x = draw_near(place % @width, shape.reach, @width, edit rng)
    y = draw_near(place / @width % @width, shape.reach, @width, edit rng)
    z = draw_near(place / (@width * @width), shape.reach, length, edit rng)

    // The last cross section may be only partly filled.
    if @part_at.get((z * @width + y) * @width + x) is some(part) { pins.push(part) }
  }

  sort_and_dedup(edit pins)
}

fn draw_near(center: Int, reach: Int, size: Int, edit rng: Rng) -> Int {
  rng.between(max(center - reach, 0), min(center + reach, size - 1))
}

fn draw_net_shape(width: Int, edit rng: Rng) -> NetShape {
  (pin_count, reach) = match rng.below(10_000) {
    0 => (rng.between(100, 1000), width)      // A bus.
    1..=20 => (2, length_over_width * width)  // A wire to anywhere.
    21..=400 => (rng.between(7, 16), 3)
    401..=2000 => (rng.between(4, 6), 2)
    2001..=5000 => (3, 1)
    else => (2, 1)
  }

  NetShape { pin_count, reach, weight: if rng.below(10) == 0 { rng.between(2, 8) } else { 1 } }
}

fn draw_part_weight(edit rng: Rng) -> Int {
  if rng.below(100) == 0 { rng.between(21, 200) } else { rng.between(1, 20) }
}
