// Where the eight dancers stand. A new call often comes before the last figure is over, so each
// figure is a motion that's added to the others, and nobody ever jumps.
import math { pi, tau }
import ./calls { Call }

const figure_seconds = 0.95

// A point on the floor. The middle of the set is at 0, and a couple's home is 1 away from it.
pub data Spot { x: F64 = 0.0, y: F64 = 0.0 }

fn Spot.toward(self, other: Spot, share: F64) -> Spot {
  Spot { x: @x + (other.x - @x) * share, y: @y + (other.y - @y) * share }
}

// `progress` runs from 0 to 1.
data Figure { call: Call, progress: F64 = 0.0 }

// `quarter_turns` is how far the finished figures have carried the set round.
pub type Square { figures: List<Figure> = [], quarter_turns: Int = 0 }

pub fn Square.new() -> Square { Square {} }

pub fn Square.begin(edit self, call: Call) { @figures.push(Figure { call }) }

pub fn Square.is_moving(self) -> Bool { not @figures.is_empty() }

pub fn Square.advance(edit self, seconds: F64) {
  for edit figure in @figures {
    figure.progress += seconds / figure_seconds
    if figure.progress < 1.0 { continue }
    if figure.call == :circle { @quarter_turns += 1 }
    if figure.call == :star { @quarter_turns -= 1 }
  }

  @figures.retain(figure => figure.progress < 1.0)
}

// Returns how far the figures of this call have got, starting and stopping gently.
fn Square.travel(self, call: Call) -> F64 {
  @figures.filter(it => it.call == call).sum(it => (1.0 - (it.progress * pi).cos()) / 2.0)
}

// Returns how deep the dancers are in this call's shape, which is 1 halfway through it.
pub fn Square.depth(self, call: Call) -> F64 {
  min(1.0, @figures.filter(it => it.call == call).sum(it => (it.progress * pi).sin()))
}

// Dancers are numbered round the set, so 0 and 1 are partners, and the odd ones wear skirts.
fn Square.spot(self, dancer: Int) -> Spot {
  (ring, star) = (@depth(:circle), @depth(:star))
  turns = F64(dancer / 2 + @quarter_turns) + @travel(:circle) - @travel(:star)

  // Homes are on the diagonals, where neither partner hides the other.
  bearing = (turns + 0.5) * tau / 4.0
  radius = (1.0 - 0.3 * ring) * (1.0 - 0.58 * star)
  gap = (0.24 + 0.05 * ring - 0.07 * star) * (1.0 - 0.45 * @depth(:swing))
  side = if dancer % 2 == 0 { -gap } else { gap }
  spin = (@travel(:swing) - @travel(:dosido)) * tau
  along = side * spin.cos()
  outward = radius + side * spin.sin() * (1.0 + 0.9 * @depth(:dosido))
  Spot {
    x: outward * bearing.cos() - along * bearing.sin(),
    y: outward * bearing.sin() + along * bearing.cos(),
  }
}

// `hands` are the spots that the two hands reach for. `stride` swings from -1 to 1 with the steps.
pub data Pose { key dancer: Int, spot: Spot, hands: [Spot; 2], stride: F64 }

fn Square.pose(self, dancer: Int) -> Pose {
  spot = @spot(dancer)
  partner = @spot(dancer ^ 1)
  hands = [7, 1].map(offset => {
    neighbor = @spot((dancer + offset) % 8)
    spot
      .toward(spot.toward(neighbor, 0.5), @depth(:circle))
      .toward(partner, @depth(:swing))
      .toward(Spot {}, if offset == 1 { @depth(:star) } else { 0.0 })
  })

  stride = @figures.sum(figure => (figure.progress * 2.0 * tau).sin()).clamp(-1.0, 1.0)
  Pose { dancer, spot, hands: [hands[0], hands[1]], stride }
}

// Returns the dancers from the back of the floor to the front, which is the order to draw them in.
pub fn Square.poses(self) -> List<Pose> {
  var poses = List.filled_by(8, dancer => @pose(dancer))
  poses.sort_with((a, b) => a.spot.y < b.spot.y)
  poses
}
