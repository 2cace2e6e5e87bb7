// An actor is one cat as it's drawn. It's given a cue on each frame, and eases toward that, so cues
// can change abruptly and the motion still looks smooth.
import math { pi }
import ./layout { floor_top }
import ./point { Point, xy }
import ./pose { Face, Pose, Stance }

pub type Fidget = still | wiggle | kick | swat | chomp

// `facing` is 1 for right and -1 for left. A cue that `is_exact` moves the cat in the stance that
// it names, where any other has the cat trot to its place first.
pub data Cue {
  place: Point,
  facing: F64 = 1.0,
  stance: Stance = :sit,
  face: Face = :calm,
  fidget: Fidget = :still,
  lift: F64 = 0.0,
  is_exact: Bool = false,
}

pub data Actor { place: Point, facing: F64, pose: Pose, face: Face, lift: F64, stride: F64 = 0.0 }

const top_speed = 620.0

pub fn Actor.new(cue: Cue) -> Actor {
  Actor {
    place: cue.place,
    facing: cue.facing,
    pose: cue.stance.pose(),
    face: cue.face,
    lift: cue.lift,
  }
}

// `clock` drives the motions that repeat, such as the tail's sway.
pub fn Actor.follow(edit self, given: Cue, seconds: F64, clock: F64) {
  cue = if given.is_exact { given } else { @travel_to(given) }
  gap = cue.place - @place
  var step = gap * eased(if cue.is_exact { 16.0 } else { 7.0 }, seconds)
  if not cue.is_exact and step.length() > top_speed * seconds {
    step = step * (top_speed * seconds / step.length())
  }

  @place += step
  @stride += min(step.length() / 9.0, seconds * 22.0)
  @lift += (cue.lift - @lift) * eased(20.0, seconds)
  @facing += (cue.facing - @facing) * eased(22.0, seconds)
  @face = cue.face

  var wanted = fidgeted(cue, clock)
  if cue.stance is :stand | :crouch {
    wanted = stepping(wanted, @stride, min(1.0, gap.length() / 3.0))
  }

  @pose += (wanted - @pose) * eased(18.0, seconds)
}

// The share of a gap that closes in this time, whatever the frame rate.
pub fn eased(rate: F64, seconds: F64) -> F64 { 1.0 - (-rate * seconds).exp() }

fn Actor.travel_to(self, cue: Cue) -> Cue {
  gap = cue.place - @place
  if gap.length() < 12.0 { return cue }

  is_in_air = @place.y < floor_top + 25.0
  Cue {
    place: cue.place,
    facing: if gap.x.abs() < 6.0 { cue.facing } else { gap.x.sign() },
    stance: if is_in_air { :leap } else { :stand },
    face: if cue.face == :asleep { :calm } else { cue.face },
  }
}

fn fidgeted(cue: Cue, clock: F64) -> Pose {
  var pose = cue.stance.pose()
  pose.tail_tip.x += (clock * 2.1).sin() * 7.0
  pose.chest.y += (clock * 2.6).sin() * 0.7
  pose.head.y += (clock * 2.6).sin() * 0.7

  quick = (clock * 20.0).sin()
  match cue.fidget {
    :still => {}
    :wiggle => {
      pose.hip += xy(quick * 3.5, -5.0)
      pose.tail_tip.y += quick * 12.0
    }
    :kick => {
      pose.near_hind += xy(quick * -16.0 - 8.0, quick * -5.0)
      pose.far_hind += xy(quick * 16.0 - 16.0, quick * 5.0)
    }
    :swat => {
      pose.near_fore.y += (clock * 11.0).sin() * 16.0
      pose.far_fore.y -= (clock * 11.0).sin() * 16.0
    }
    :chomp => {
      pose.head.x += quick * 4.0 + 4.0
      pose.head_tilt += quick * 0.25
    }
  }

  pose
}

// Diagonal paws move together, as in a trot.
fn stepping(take pose: Pose, stride: F64, amount: F64) -> Pose {
  pose.near_fore += footfall(stride) * amount
  pose.far_hind += footfall(stride) * amount
  pose.far_fore += footfall(stride + pi) * amount
  pose.near_hind += footfall(stride + pi) * amount
  pose
}

fn footfall(stride: F64) -> Point { xy(stride.sin() * 13.0, min(0.0, stride.cos() * -8.0)) }
