import random
import ./cats { Toy }
import ./samples { by_host, met, play, sample_litter, times }

// How many of 1,000 chains end with this cat pinning the other.
fn wins(cat: Cat, rival: Cat, toy: Toy, diary: Diary = Diary(sample_litter)) -> Int {
  var rng = random.new(1), count = 0
  occasion = Occasion { day: 1, spot: :rug, toy, host: cat, guest: rival }
  for _ in 0..1000 {
    chain = improvise(edit rng, diary, occasion)
    expect chain[0].move == :stalk and chain[1].move == :pounce
    if chain.last() == Attempt { is_by_host: true, move: :pin } { count += 1 }
  }

  count
}

test "the runt can't beat the bully in the open, but wins 6 times in 25 from a box" {
  expect wins(:runt, :bully, :bare) == 0
  expect 200 < wins(:runt, :bully, :box) < 280
}

test "a runt with twelve upsets is a match for the bully, and wins 10 times in 25" {
  var diary = Diary(sample_litter)
  for _ in 0..12 { play(edit diary, :runt, :elder, [by_host(:pin)]) }
  expect 360 < wins(:runt, :bully, :bare, diary: diary) < 440
}

test "nobody is pinned at a tunnel" { expect wins(:bully, :runt, :tunnel) == 0 }

test "the old cat always lets a kitten win" { expect wins(:runt, :elder, :bare) == 1000 }

test "only wins over bigger cats build confidence, and only up to the bully's size" {
  expect confidence(times(7, met(:runt, :scamp, :pinned(:runt))), :runt) == 2
  expect confidence(times(7, met(:runt, :scamp, :pinned(:scamp))), :scamp) == 0
  expect confidence(times(30, met(:runt, :elder, :pinned(:runt))), :runt) == 4
}
