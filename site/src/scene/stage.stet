// All that the picture remembers from one frame to the next.
import shading { Vec2, mix, saturate, smoothstep, vec2 }
import ../aim { Aim }
import ../rules/garden { Crop }
import ../rules/limbs { Limb }
import ./cast { Cast }
import ./day { Day }
import ./marks { Mark }
import ./pose { Elapsed, Twig }
import ./tools { Secateurs }

// Wood that has been cut off, and a bud that has woken, and how long ago.
data Pruning { twigs: List<Twig>, seconds: F32 = 0 }
data Waking { at: Vec2, seconds: F32 = 0 }

const pruning_seconds: F32 = 2.2

pub type Stage {
  pub readonly twigs: List<Twig>,
  pub readonly day: Day,
  prunings: List<Pruning> = [],
  wakings: List<Waking> = [],
  secateurs: Secateurs = Secateurs { at: Vec2.zero() },
}

pub fn Stage.new(limbs: [Limb], week: F32) -> Stage {
  day = Day { week, seconds: 0, pixel: 0.005 }
  Stage { twigs: pose.settled(limbs, day), day }
}

// Shows a different tree at once, without the old one falling or the new one growing.
pub fn Stage.swap(edit self, limbs: [Limb], week: F32) {
  day = Day { ..@day, week }
  self = Stage { twigs: pose.settled(limbs, day), day }
}

pub fn Stage.pass_time(edit self, week: F32, seconds: F32, pixel: F32, dusk: F32) {
  @day = Day {
    week,
    seconds: @day.seconds + seconds,
    pixel,
    dusk: mix(@day.dusk, dusk, saturate(seconds * 3.5)),
  }

  for edit pruning in @prunings { pruning.seconds += seconds }
  for edit waking in @wakings { waking.seconds += seconds }
  @prunings.retain(pruning => pruning.seconds < pruning_seconds)
  @wakings.retain(waking => waking.seconds < 1)
}

// Moves the twigs toward `limbs`. Those that are no longer among them have been cut off.
pub fn Stage.follow(edit self, limbs: [Limb], elapsed: Elapsed, held: Int? = none) {
  awake_now = Map.of(limbs, limb => (limb.wood.id, limb.side is :tip(_)))
  for twig in @twigs {
    if awake_now.get(twig.id()) == true and twig.limb.side is not :tip(_) {
      @wakings.push(Waking { at: twig.bud() })
    }
  }

  cut_off = @twigs.filter(twig => not awake_now.has(twig.id()))
  if not cut_off.is_empty() { @prunings.push(Pruning { twigs: cut_off }) }
  @twigs = pose.follow(@twigs, limbs, @day, elapsed, held: held)
}

pub fn Stage.hold_secateurs(edit self, aim: Aim?, seconds: F32) {
  var goal: Secateurs? = none
  if aim is some(planned) and planned.intent is :cut {
    twig = @twigs[planned.place]
    goal = tools.across(twig.from.mix(twig.to, 0.4), twig.look.angle)
  }

  @secateurs.follow(goal, seconds)
}

pub fn Stage.add_to(self, edit cast: Cast, edit lights: List<Mark>, crop: Crop) {
  cast.add_twigs(@twigs, @day, 1)
  cast.add_crop(crop, @twigs, @day)
  for pruning in @prunings {
    cast.add_twigs(pruning.fallen(), @day, smoothstep(pruning_seconds, 1.3, pruning.seconds))
  }

  @secateurs.add_to(edit cast.props)
  for waking in @wakings { lights.push(marks.ripple(waking.at, waking.seconds)) }
}

// A pruning topples about its cut end as it drops, until it lies flat on the ground.
fn Pruning.fallen(self) -> List<Twig> {
  pivot = @twigs[0].from
  span = @twigs[@twigs.size - 1].to - pivot
  side: F32 = if span.x < 0 { -1 } else { 1 }
  to_level = span.y.atan2(span.x.abs() + 0.001) * 57.3
  degrees = side * to_level * saturate(@seconds * @seconds * 0.9 + @seconds * 0.2)
  turn = shading.direction(-degrees * 0.01745)
  moved =
    pivot + vec2(side * min(@seconds, 1) * 0.12, -min(2.2 * @seconds * @seconds, pivot.y + 0.1))
  @twigs.map(twig => Twig {
    ..twig,
    from: above_ground(moved + (twig.from - pivot).rotate(turn)),
    to: above_ground(moved + (twig.to - pivot).rotate(turn)),
    look: pose.Look { ..twig.look, angle: twig.look.angle + degrees },
  })
}

fn above_ground(at: Vec2) -> Vec2 { vec2(at.x, max(at.y, -0.1 + at.y * 0.05)) }
