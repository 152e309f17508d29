import ../bounce { Axis }
import ../game { Game }
import ../near_miss { NearMiss }
import ./pen { Point }

// How many steps the room takes to get over a near miss.
pub const gasp_steps = 30

// The instant that a picture shows. The game moves in whole steps, and only the pictures glide.
pub data Frame {
  game: Game,
  // How much of the time until the next step has passed.
  fraction: F64,
  // This drives what moves only for show.
  seconds: F64 = 0.0,
  // The seconds since the corner was struck.
  celebration: F64? = none,
}

pub fn Frame.step(self) -> F64 {
  F64(@game.step) + (if @game.phase == :running { @fraction } else { 0.0 })
}

// How the shape's position changes on its next step.
pub fn Frame.direction(self) -> Point {
  Point(sign_of(@game.shape.across), sign_of(@game.shape.down))
}

fn sign_of(axis: Axis) -> F64 {
  if axis.heading == :forward { 1.0 } else { -1.0 }
}

pub fn Frame.position(self) -> Point {
  Point(F64(@game.shape.across.position), F64(@game.shape.down.position)) + @direction() * @fraction
}

pub fn Frame.recent_miss(self) -> NearMiss? {
  claim result is none or result == @game.near_misses.last()

  // The callout stays up for 30 steps, which is long enough to read, and never covers a result.
  claim if @game.near_misses.last() is some(latest) {
    (result is not none) == (@game.phase == :running and @game.step < latest.step + 30)
  }

  miss = try @game.near_misses.last()
  if @game.step - miss.step < gasp_steps and not @game.is_over() { miss } else { none }
}
