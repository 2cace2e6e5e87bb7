// A cat is drawn from a few joints, so any pose can melt into any other. The joints are given for a
// cat that faces right, from the point on the floor beneath it.
import ./point { Point, xy }

pub data Pose {
  hip: Point,
  chest: Point,
  head: Point,
  near_fore: Point,
  far_fore: Point,
  near_hind: Point,
  far_hind: Point,
  tail_bend: Point,
  tail_tip: Point,
  head_tilt: F64 = 0.0,
}

pub Pose is vector

pub type Face = calm | asleep | keen | happy | fierce | ouch | sorry | haughty

pub table Stance | hip: Point   | chest: Point | head: Point | head_tilt: F64 {
  stand          | xy(-20, -28) | xy(12, -29)  | xy(27, -48) | 0
  sit            | xy(-11, -17) | xy(3, -33)   | xy(8, -59)  | 0
  curl           | xy(-15, -16) | xy(4, -15)   | xy(17, -20) | 0.22
  crouch         | xy(-22, -25) | xy(9, -16)   | xy(29, -25) | 0
  leap           | xy(-22, -28) | xy(11, -39)  | xy(28, -55) | -0.15
  sprawl         | xy(-19, -16) | xy(9, -16)   | xy(35, -24) | 0.8
  pin            | xy(-21, -28) | xy(7, -42)   | xy(21, -63) | 0.2
  rear           | xy(-9, -19)  | xy(-2, -43)  | xy(3, -69)  | -0.12
  arch           | xy(-15, -40) | xy(9, -39)   | xy(24, -52) | -0.2
  dangle         | xy(-2, -18)  | xy(-1, -42)  | xy(2, -66)  | 0
}

// The near and far forepaws, and then the near and far hind paws.
table paws(stance: Stance) -> [Point; 4] {
  :stand  => [xy(19, -4), xy(8, -4), xy(-25, -4), xy(-15, -4)]
  :sit    => [xy(3, -4), xy(14, -4), xy(-10, -4), xy(-4, -4)]
  :curl   => [xy(16, -4), xy(27, -4), xy(-8, -4), xy(-10, -6)]
  :crouch => [xy(26, -4), xy(36, -4), xy(-25, -4), xy(-16, -4)]
  :leap   => [xy(44, -28), xy(48, -38), xy(-47, -11), xy(-40, -6)]
  :sprawl => [xy(13, -44), xy(1, -45), xy(-32, -42), xy(-18, -45)]
  :pin    => [xy(30, -26), xy(38, -30), xy(-27, -4), xy(-15, -4)]
  :rear   => [xy(24, -42), xy(30, -54), xy(-8, -4), xy(4, -4)]
  :arch   => [xy(19, -4), xy(10, -4), xy(-23, -4), xy(-14, -4)]
  :dangle => [xy(6, -22), xy(19, -28), xy(-8, 7), xy(8, 5)]
}

// Where the tail bends, and where it ends.
table tail(stance: Stance) -> (Point, Point) {
  :stand or :pin => (xy(-54, -40), xy(-42, -74))
  :sit or :rear  => (xy(-52, 0), xy(-44, -34))
  :curl          => (xy(-44, -12), xy(-36, 18))
  :crouch        => (xy(-50, -22), xy(-68, -36))
  :leap          => (xy(-50, -30), xy(-66, -50))
  :sprawl        => (xy(-46, -2), xy(-64, -12))
  :arch          => (xy(-36, -56), xy(-30, -88))
  :dangle        => (xy(-26, 4), xy(-20, 24))
}

pub fn Stance.pose(self) -> Pose {
  [near_fore, far_fore, near_hind, far_hind] = paws(self)
  (tail_bend, tail_tip) = tail(self)
  Pose {
    hip: @hip,
    chest: @chest,
    head: @head,
    head_tilt: @head_tilt,
    near_fore,
    far_fore,
    near_hind,
    far_hind,
    tail_bend,
    tail_tip,
  }
}
