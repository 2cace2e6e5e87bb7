import ./carers { all_in, plan_of }

// Makes each trip in turn.
fn send(season: Season, trips: [Trip]) -> Adoptions {
  var adoptions = Adoptions(season, Homes {})
  for trip in trips {
    adoptions = Adoptions(season, adoptions.after(trip) else panic("{trip} can't be made"))
  }

  adoptions
}

fn to(cat: Cat, family: Family, companion: Cat? = none) -> Trip { Trip { cat, family, companion } }

test "the farmhouse's pair goes together and comes back together" {
  season = all_in(0, :string, :string, :box)
  homes =
    send(season, [to(:bully, :old_hand), to(:scamp, :farmhouse, companion: Cat.dreamer)]).homes
  expect homes
    == Homes { bully: Family.old_hand, scamp: Family.farmhouse, dreamer: Family.farmhouse }
  expect homes.found() == 3 and homes.going_to(:farmhouse) == [:scamp, :dreamer]
  expect homes.without(each(Cat.scamp, Cat.dreamer)) == Homes { bully: Family.old_hand }
  expect send(season, []).after(to(:scamp, :farmhouse)) is none
}

test "the old hand's two go and come back one at a time, and there's no room for a third" {
  season = all_in(0, :string, :box, :tunnel)
  with_bully = send(season, [to(:bully, :old_hand)])
  expect kittens.filter(cat => with_bully.trips(cat).has(to(cat, :old_hand))) == [:bruiser, :scamp]

  full = send(season, [to(:bully, :old_hand), to(:bruiser, :old_hand)])
  expect full.after(to(:scamp, :old_hand)) is none
  expect full.homes.without(:bully) == Homes { bruiser: Family.old_hand }
  expect send(season, []).after(to(:bully, :old_hand, companion: Cat.bruiser)) is none
}

test "a kitten that has a home can't be sent, even as a companion" {
  adoptions = send(all_in(1, :string, :box, :tunnel), [to(:bruiser, :runner)])
  expect adoptions.trips(:bruiser).is_empty() and adoptions.trips(:elder).is_empty()
  expect adoptions.trips(:scamp) == [to(:scamp, :old_hand)]
}

test "nobody is placed if any of the homes breaks a rule" {
  season = all_in(0, :string, :string, :box)
  allowed = Homes { bruiser: Family.dog_walker }
  expect Adoptions(season, allowed).homes == allowed
  for wanted in [
    Homes { ..allowed, bully: Family.knitter },
    Homes { ..allowed, dreamer: Family.dog_walker },
    Homes { ..allowed, scamp: Family.farmhouse },
    Homes { ..allowed, bully: Family.old_hand, dreamer: Family.old_hand },
    Homes { ..allowed, scamp: Family.old_hand, dreamer: Family.old_hand, runt: Family.old_hand },
  ] {
    expect Adoptions(season, wanted).homes == Homes {}
  }
}

test "a family that didn't come takes nobody" {
  season = all_in(2, :string, :box, :tunnel)
  expect Family.dog_walker.takes_one(season.diary(), :scamp)
  expect Adoptions(season, Homes { scamp: Family.dog_walker }).homes == Homes {}
}

test "nobody goes home before the last day" {
  var season = Season(0)
  for _ in 0..9 { _ = season.add_day(plan_of(kittens, :string, :string, :box)) }
  adoptions = Adoptions(season, Homes { bully: Family.old_hand })
  expect adoptions.homes == Homes {} and adoptions.trips(:bully).is_empty()
}
