// Turns a meeting into cues for its two cats.
import math { pi, tau }
import ../rules/cats { Cat }
import ../rules/meeting { Beat, Meeting }
import ./actor { Cue }
import ./layout
import ./playback { Phase }
import ./point { Point, xy }

// `progress` goes from 0 to 1 during the phase.
pub fn cue_in(meeting: Meeting, cat: Cat, phase: Phase, progress: F64) -> Cue {
  opener = meeting.beats.first()?.by else meeting.occasion.host
  dancer = Dancer {
    cat,
    center: layout.arena(meeting.occasion.spot),
    toy: layout.toy_place(meeting.occasion.spot),
    side: if cat == opener { -1.0 } else { 1.0 },
    is_hiding: cat == opener and meeting.occasion.toy == :box and meeting.is_bout(),
    progress,
  }

  match phase {
    :approach => dancer.approach(meeting)
    :beat(i) => dancer.in_beat(meeting.beats[i], is_opening: i < 2)
    :ending => dancer.at_ending(meeting)
  }
}

// One of the pair. The cat that opens the bout keeps to the left, where `side` is -1.
data Dancer { cat: Cat, center: Point, toy: Point, side: F64, is_hiding: Bool, progress: F64 }

// Standing this far out on its own side, and facing its partner.
fn Dancer.out(self, distance: F64) -> Cue {
  Cue { place: @center + xy(@side * distance, 0), facing: -@side, face: :keen, is_exact: true }
}

// The top cat is drawn behind the one that's on its back.
fn Dancer.on_back(self, distance: F64) -> Cue {
  Cue { ..@out(distance), place: @center + xy(@side * distance, 7), facing: @side, stance: :sprawl }
}

// A small cat has to stand on tiptoe to see out of the box.
fn Dancer.peek(self) -> F64 { F64(5 - @cat.size) * 4.0 }

fn Dancer.approach(self, meeting: Meeting) -> Cue {
  cue = Cue { ..@out(if meeting.is_bout() { 100.0 } else { 62.0 }), is_exact: false }
  if @is_hiding { return Cue { ..cue, place: @toy, lift: @peek() } }
  if @cat == :elder { return Cue { ..cue, face: :haughty } }

  is_asking = @cat == meeting.occasion.host and meeting.ending != :side_by_side
  if is_asking { Cue { ..cue, stance: :crouch, face: :happy } } else { Cue { ..cue, face: :calm } }
}

fn Dancer.in_beat(self, beat: Beat, is_opening: Bool = false) -> Cue {
  is_mine = beat.by == @cat
  match beat.move {
    :stalk => if is_mine { @stalking() } else { Cue { ..@out(100), facing: @side, face: :calm } }
    :pounce => if is_mine { @pouncing(is_opening) } else { @pounced_on() }
    :chase => @running(lead: if is_mine { 0.0 } else { 1.05 })
    :kick => if is_mine {
      Cue { ..@on_back(30), face: :fierce, fidget: :kick }
    } else {
      Cue { ..@out(34), stance: :rear, fidget: :swat }
    }
    :bite => if is_mine {
      Cue {
        ..@out(30),
        stance: :crouch,
        face: :fierce,
        fidget: :chomp,
        place: @center + xy(@side * 54.0, 7),
      }
    } else {
      Cue { ..@out(44), stance: :arch }
    }
    :pin => if is_mine {
      Cue { ..@out(26), stance: :pin, face: :fierce }
    } else {
      Cue { ..@on_back(8), fidget: :kick }
    }
  }
}

fn Dancer.stalking(self) -> Cue {
  cue = Cue { ..@out(100.0 - 35.0 * min(1.0, @progress * 2.0)), stance: :crouch }
  if @is_hiding {
    return Cue { ..cue, place: @toy, lift: @peek(), stance: :stand, fidget: :wiggle }
  }

  Cue { ..cue, fidget: if @progress > 0.45 { :wiggle } else { :still } }
}

fn Dancer.pouncing(self, is_opening: Bool) -> Cue {
  flight = min(1.0, @progress / 0.65)
  landing = @out(22)
  start = if @is_hiding and is_opening {
    @toy
  } else {
    @out(if is_opening { 65.0 } else { 100.0 }).place
  }

  Cue {
    ..landing,
    place: start.toward(landing.place, flight),
    lift: (flight * pi).sin() * 64.0,
    stance: if flight < 1.0 { :leap } else { :pin },
  }
}

fn Dancer.pounced_on(self) -> Cue {
  if @progress < 0.55 {
    return Cue { ..@out(80.0 - @progress * 80.0), stance: :arch }
  }

  Cue { ..@on_back(22), fidget: :swat }
}

// One lap of a loop that goes across the front, and back through the tunnel.
fn Dancer.running(self, lead: F64) -> Cue {
  angle = 0.5 - lead - @progress * tau
  depth = (angle.cos() * 1.6 + 0.6).clamp(0.0, 1.0)
  Cue {
    place: xy(@center.x + angle.sin() * 132.0, @toy.y + depth * 50.0),
    facing: if angle.cos() > 0.0 { -1.0 } else { 1.0 },
    stance: if depth < 0.5 { :crouch } else { :stand },
    face: if lead > 0.0 { :happy } else { :keen },
    is_exact: true,
  }
}

fn Dancer.at_ending(self, meeting: Meeting) -> Cue {
  match meeting.ending {
    :too_hard(by, _) => if by == @cat { Cue { ..@out(50), face: :sorry } } else { @quitting() }
    :pinned(by) => if by == @cat {
      Cue { ..@out(46), face: :happy, lift: (@progress * tau).sin().abs() * 14.0 }
    } else {
      Cue { ..@on_back(26), face: if @cat == :elder { :haughty } else { :sorry } }
    }
    :even => Cue { ..@out(33), face: :happy }
    :side_by_side => Cue {
      ..@out(46),
      place: @toy + xy(@side * 46.0, 14),
      stance: :rear,
      face: :happy,
      fidget: :swat,
    }
    :declined => if @cat == meeting.occasion.guest {
      Cue { ..@out(62.0 + @progress * 30.0), facing: @side, face: :haughty }
    } else {
      Cue { ..@out(62), face: :sorry }
    }
  }
}

// A kitten jumps and runs off. The old cat boxes the culprit's ears, and turns her back.
fn Dancer.quitting(self) -> Cue {
  is_elder = @cat == :elder
  if @progress > 0.5 {
    return Cue {
      ..@out(128),
      facing: @side,
      face: if is_elder { :haughty } else { :sorry },
      is_exact: false,
    }
  }

  if is_elder {
    return Cue { ..@out(46), stance: :rear, face: :fierce, fidget: :swat }
  }

  Cue {
    ..@out(62),
    stance: :arch,
    face: :ouch,
    lift: (min(1.0, @progress * 4.0) * pi).sin() * 44.0,
  }
}
