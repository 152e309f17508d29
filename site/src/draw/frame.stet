import ../game { Game }

// The instant that a picture shows. The game moves in whole steps, and only the pictures glide, by
// `fraction` of the way to the next one.
pub data Frame { game: Game, fraction: F64 }

pub fn Frame.step(self) -> F64 {
  F64(@game.step) + (if @game.phase == :running { @fraction } else { 0.0 })
}
