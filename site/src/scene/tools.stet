// The secateurs, the knife, and the ring that points out the next job.
import shading { Vec2, fract, sin, smoothstep, srgb, vec2, white }
import ../rules/geometry { direction }
import ../rules/job { Job }
import ../rules/wire { Wire }
import ./day { Day }
import ./marks { Mark, spot }
import ./pose { Twig }
import ./stems { Stem }

const steel = srgb(0xdce4ec)
const handle_red = srgb(0xd8281c)
const handle_wood = srgb(0xc8863c)

// The blades close on `at`, and the handles trail away at `angle` degrees from straight up.
pub data Secateurs { at: Vec2, angle: F32 = 125, opacity: F32 = 0 }

// They glide to where they're wanted, and fade away when that's nowhere.
pub fn Secateurs.follow(edit self, goal: Secateurs?, seconds: F32) {
  if goal is some(wanted) {
    if @opacity == 0 { @at = wanted.at }
    ease = min(seconds * 14, 1)
    @at = @at.mix(wanted.at, ease)
    @angle += (wanted.angle - @angle) * ease
  }

  @opacity = (@opacity + (if goal is none { seconds * -3 } else { seconds * 8 })).clamp(0, 1)
}

// Square on to wood that runs at `angle`, and from below, where they hide the least.
pub fn across(at: Vec2, angle: F32) -> Secateurs {
  Secateurs { at, angle: if angle < -30 { angle + 285 } else { angle + 105 } }
}

pub fn Secateurs.add_to(self, edit rods: List<Stem>) {
  if @opacity == 0 { return }
  pivot = @at + direction(@angle) * 0.06

  // They snap shut as they go.
  gape = 4 + 17 * smoothstep(0.7, 1, @opacity)
  for side in [F32(-1), F32(1)] {
    blade = pivot - direction(@angle + side * gape) * 0.085
    elbow = pivot + direction(@angle + side * (gape + 6)) * 0.055
    grip = elbow + direction(@angle + side * gape * 0.3) * 0.085
    rods.push(Stem {
      from: pivot,
      to: blade,
      radii: vec2(0.011, 0.002),
      color: steel,
      opacity: @opacity,
    })

    rods.push(Stem {
      from: pivot,
      to: elbow,
      radii: vec2(0.006, 0.007),
      color: steel,
      opacity: @opacity,
    })

    rods.push(Stem {
      from: elbow,
      to: grip,
      radii: vec2(0.01, 0.009),
      color: handle_red,
      opacity: @opacity,
    })
  }
}

// Its point rests where the notch would be. It comes from behind the bud, so as not to hide that.
pub fn add_knife(edit rods: List<Stem>, twig: Twig) {
  point = stems.notch(twig, 1).from
  way = (twig.direction() * 0.5 - twig.outward()).normalize_or_zero()
  heel = point + way * 0.11
  rods.push(Stem { from: point, to: heel, radii: vec2(0.002, 0.012), color: steel })
  rods.push(Stem {
    from: heel,
    to: heel + way * 0.11,
    radii: vec2(0.012, 0.014),
    color: handle_wood,
  })
}

// A ring round the wood to take hold of. For a tie, a spark runs from there to the wire.
pub fn add_ring(edit lights: List<Mark>, job: Job, day: Day) {
  lights.push(spot(:ring, job.at, 0.06 + sin(day.seconds * 4) * 0.006, white, 1))
  :tie(_, wire) = job.move else return
  goal = wire.point(min(max(wire.progress(job.at), 0) + 0.4, wire.length()))
  way = fract(day.seconds * 0.8)
  lights.push(marks.lit_wire(Wire { ..wire, from: wire.nearest(job.at) }, white, 0.6))
  lights.push(
    spot(:glow, job.at.mix(goal, smoothstep(0, 0.8, way)), 0.014, white, smoothstep(1, 0.8, way))
  )
}
