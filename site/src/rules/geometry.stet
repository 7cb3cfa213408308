// Places on the wall are in meters from the foot of the trunk, with y running up.
import math { pi }
import shading { Vec2, vec2 }

// The length of wood from one bud to the next.
pub const joint_length: F32 = 0.08

// Whole degrees clockwise from straight up.
pub type Heading = Int where -180 <= it < 180

pub fn heading_of(degrees: Int) -> Heading { (degrees + 180).floor_mod(360) - 180 }

pub fn direction(degrees: F32) -> Vec2 {
  radians = degrees * F32(pi) / 180
  vec2(radians.sin(), radians.cos())
}

// The way from one end of a joint to the other.
pub fn stride(heading: Heading) -> Vec2 { direction(F32(heading)) * joint_length }

// How far a heading is from upright. Anything that droops counts as level, which is 90.
pub fn lean(heading: Heading) -> Int { min(heading.abs(), 90) }

expect heading_of(190) == -170 and heading_of(-181) == 179
expect lean(-30) == 30 and lean(140) == 90
expect (stride(90) - vec2(0.08, 0)).length() < 0.0001
