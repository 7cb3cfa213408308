// A wire on the wall, and how a shoot is bent onto it.
import math { pi }
import shading { Vec2, vec2 }
import ./geometry { Heading, heading_of }

// Shoots are trained along it from `from` toward `to`. No two in a pattern have the same `id`.
pub data Wire { id: Int, from: Vec2, to: Vec2 }

pub fn Wire.length(self) -> F32 { (@to - @from).length() }

pub fn Wire.direction(self) -> Vec2 { (@to - @from).normalize_or_zero() }

// How far along the wire a place is. It's negative before the start.
pub fn Wire.progress(self, at: Vec2) -> F32 { (at - @from).dot(@direction()) }

pub fn Wire.point(self, progress: F32) -> Vec2 { @from + @direction() * progress }

pub fn Wire.nearest(self, at: Vec2) -> Vec2 { @point(@progress(at).clamp(0, @length())) }

pub fn Wire.distance(self, at: Vec2) -> F32 { (at - @nearest(at)).length() }

pub fn Wire.is_finished_at(self, at: Vec2) -> Bool {
  @progress(at) > @length() - geometry.joint_length
}

// Soft wood bends by at most this many degrees from one joint to the next.
const sharpest_bend = 50

// A shoot can leave its parent at a wider angle than it can bend.
const widest_fork = 80

// The heading of a joint that starts at `base` and is tied to this wire. It aims a little way
// ahead, so that a shoot sweeps onto the wire in a curve.
pub fn Wire.steer(self, base: Vec2, parent: Heading, is_fork: Bool) -> Heading {
  way = @point(max(@progress(base), 0) + 0.15) - base
  wanted = (way.x.atan2(way.y) * 180 / F32(pi)).round().to_int_clamped(-180, 180)
  most = if is_fork { widest_fork } else { sharpest_bend }
  heading_of(parent + heading_of(wanted - parent).clamp(-most, most))
}

test "a joint on the wire runs along it, and one that's off it turns as far as it can" {
  wire = Wire { id: 0, from: vec2(0, 0.4), to: vec2(-2, 0.4) }
  expect wire.steer(vec2(-1, 0.4), -80, false) == -90
  expect wire.steer(vec2(-1, 0.55), -90, false) == -135
  expect wire.steer(vec2(0, 0.4), 0, false) == -50
  expect wire.steer(vec2(0, 0.4), 0, true) == -80
}
