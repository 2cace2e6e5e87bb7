// The stage has all six cats, and knows nothing of the rules.
import ../rules/cats { Cat }
import ./actor { Actor, Cue }
import ./layout
import ./point { Point, xy }

pub data Stage { actors: List<Actor>, clock: F64 = 0.0 }

pub fn Stage.new(cue_for: fn(Cat) -> Cue) -> Stage {
  Stage { actors: Cat.all.map(cat => Actor(cue_for(cat))) }
}

pub fn Stage.actor(self, cat: Cat) -> Actor { @actors[Int(cat)] }

pub fn Stage.advance(edit self, cues: [Cue], seconds: F64) {
  @clock += seconds
  for i, cue in cues {
    // Each cat's clock is offset, so that their tails don't sway in step.
    @actors[i].follow(cue, seconds, @clock + F64(i) * 1.7)
  }
}

// The cat whose body is nearest to this point, if any is within reach.
pub fn Stage.cat_at(self, point: Point) -> Cat? {
  nearest = try Cat.all.min_by(cat => @reach_to(cat, point))
  if @reach_to(nearest, point) < 48.0 { nearest } else { none }
}

fn Stage.reach_to(self, cat: Cat, point: Point) -> F64 {
  actor = @actor(cat)
  size = layout.scale(cat, actor.place.y)
  middle = actor.place + xy(0.0, (actor.pose.head.y * 0.7) * size - actor.lift)
  (point - middle).length() / size
}
