// What the player's hands do to the block, and the stress that comes of it.
import math { tau }
import ./geometry { Vector, direction, distance }
import ./stress { Stress }

pub const ticks_per_second = 60
pub const tick_seconds = 1.0 / F64(ticks_per_second)

// How far a paddle is pushed in, as a percentage. One that's pulled out stretches the block.
pub type Push = Int where -100 <= it <= 100

pub data Paddles { left: Push = 0, right: Push = 0 }

// One way in which the block rings. An offset of 1 is a hard shake.
pub data Spring { hertz: F64, offset: F64 = 0.0, speed: F64 = 0.0 }

fn Spring.kick(edit self, amount: F64) {
  fastest = tau * @hertz
  @speed = (@speed + amount * fastest).clamp(-fastest, fastest)
}

fn Spring.tick(edit self) {
  stiffness = (tau * @hertz).powi(2)
  @speed -= (stiffness * @offset + 1.6 * @speed) * tick_seconds
  @offset = (@offset + @speed * tick_seconds).clamp(-1.2, 1.2)
}

// Gelatin takes a moment to follow the hands, so these ease toward what's asked of them.
pub data Grip {
  // Both paddles pushed right in is a squeeze of 1.
  squeeze: F64 = 0.0,
  // The left paddle right in and the right one right out is a lean of 1, to the right.
  lean: F64 = 0.0,
  thumb: Vector = Vector.zero(),
  // How hard the thumb presses, from 0 to 1.
  press: F64 = 0.0,
  sway: Spring = Spring { hertz: 2.1 },
  bounce: Spring = Spring { hertz: 3.2 },
}

pub fn Grip.jiggle(edit self, amount: F64) {
  // Kicking each spring the way that it's already going means that two jiggles never cancel.
  @sway.kick(amount.copysign(@sway.speed))
  @bounce.kick(amount.copysign(@bounce.speed))
}

// The same grip with the ringing left out. Pictures of the stress use it, since they would
// otherwise flash several times a second.
pub fn Grip.steadied(self) -> Grip {
  Grip { squeeze: @squeeze, lean: @lean, thumb: @thumb, press: @press }
}

pub fn Grip.tick(edit self, paddles: Paddles, thumb: Vector?) {
  squeezed = (F64(paddles.left + paddles.right) / 200.0 - @squeeze) * 0.15
  leaned = (F64(paddles.left - paddles.right) / 200.0 - @lean) * 0.15
  pressed = ((if thumb is none { 0.0 } else { 1.0 }) - @press) * 0.2
  @squeeze += squeezed
  @lean += leaned

  // Each movement sets the block ringing a little, and scrubbing with the thumb shakes it.
  @sway.kick(0.5 * leaned)
  @bounce.kick(0.5 * squeezed + 0.15 * pressed)
  if thumb is some(point) {
    @sway.kick((point.x - @thumb.x).clamp(-20.0, 20.0) * 0.003 * @press)
    @thumb = point
  }

  @press += pressed
  @sway.tick()
  @bounce.tick()
}

// The block slumps outward under its own weight, so an untouched crack stands upright.
const slump = Stress { xx: 8.0 }

pub fn Grip.stress_at(self, point: Vector) -> Stress {
  paddles = Stress { xx: -50.0 * @squeeze, xy: 45.0 * @lean }
  ringing = Stress { xx: 45.0 * @bounce.offset, yy: 30.0 * @bounce.offset, xy: 22.0 * @sway.offset }
  slump + paddles + ringing + thumb_stress(@thumb, point) * @press
}

// A thumb shoves the gelatin outward, which opens cracks that point at it like spokes. Right under
// it, the gelatin is pressed shut.
fn thumb_stress(thumb: Vector, point: Vector) -> Stress {
  reach = distance(thumb, point) / 40.0
  spokes = Stress.favoring(direction(thumb, point), 70.0 * reach / (1.0 + reach * reach))
  spokes + Stress.pressure(90.0 / (1.0 + 40.0 * reach.powi(4)))
}
