import ./carers { foster, haphazard, happy_season, plan_of, thoughtful, usual_season }

// Makes each trip in turn.
fn send(season: Season, trips: [Trip]) -> Adoptions {
  var adoptions = Adoptions(season, Homes {})
  for trip in trips {
    adoptions = Adoptions(season, adoptions.after(trip) else panic("{trip} can't be made"))
  }

  adoptions
}

fn to(cat: Cat, family: Family, companion: Cat? = none) -> Trip { Trip { cat, family, companion } }

test "the farmhouse's pair goes together and comes back together" {
  season = happy_season()
  homes =
    send(season, [to(:bully, :old_hand), to(:scamp, :farmhouse, companion: Cat.dreamer)]).homes
  expect homes
    == Homes { bully: Family.old_hand, scamp: Family.farmhouse, dreamer: Family.farmhouse }
  expect homes.found() == 3 and homes.going_to(:farmhouse) == [:scamp, :dreamer]
  expect homes.without(each(Cat.scamp, Cat.dreamer)) == Homes { bully: Family.old_hand }
  expect send(season, []).after(to(:scamp, :farmhouse)) is none
}

test "the old hand's two go and come back one at a time, and there's no room for a third" {
  season = usual_season(0)
  with_bully = send(season, [to(:bully, :old_hand)])
  expect kittens.filter(cat => with_bully.trips(cat).has(to(cat, :old_hand))) == [:bruiser, :scamp]

  full = send(season, [to(:bully, :old_hand), to(:bruiser, :old_hand)])
  expect full.after(to(:scamp, :old_hand)) is none
  expect full.homes.without(:bully) == Homes { bruiser: Family.old_hand }
  expect send(season, []).after(to(:bully, :old_hand, companion: Cat.bruiser)) is none
}

test "a kitten that has a home can't be sent, even as a companion" {
  adoptions = send(usual_season(1), [to(:bruiser, :runner)])
  expect adoptions.trips(:bruiser).is_empty() and adoptions.trips(:elder).is_empty()
  expect adoptions.trips(:scamp) == [to(:scamp, :old_hand)]
}

test "nobody is placed if any of the homes breaks a rule" {
  season = happy_season()
  allowed = Homes { bruiser: Family.dog_walker }
  expect Adoptions(season, allowed).homes == allowed
  for wanted in [
    Homes { ..allowed, bully: Family.knitter },
    Homes { ..allowed, dreamer: Family.dog_walker },
    Homes { ..allowed, scamp: Family.farmhouse },
    Homes { ..allowed, bully: Family.old_hand, dreamer: Family.old_hand },
    Homes { ..allowed, scamp: Family.old_hand, dreamer: Family.old_hand, runt: Family.old_hand },
  ] {
    expect Adoptions(season, wanted).homes == Homes {}
  }
}

test "a family that didn't come takes nobody" {
  season = usual_season(2)
  expect Family.dog_walker.takes_one(season.diary(), :scamp)
  expect Adoptions(season, Homes { scamp: Family.dog_walker }).homes == Homes {}
}

test "nobody goes home before the last day" {
  season = happy_season(days: 9)
  adoptions = Adoptions(season, Homes { bully: Family.old_hand })
  expect adoptions.homes == Homes {} and adoptions.trips(:bully).is_empty()
}

fn most_for(season: Season) -> Int { Adoptions(season, Homes {}).most() }

test most_for {
  happy_season()  => 5
  usual_season(0) => 4
  usual_season(1) => 4
  usual_season(2) => 4
  usual_season(4) => 4
}

test "the old hand still takes two when hardly anyone has played" {
  season = foster(0, _ => plan_of([:bully, :bruiser], :bare, :bare, :bare))
  expect Adoptions(season, Homes {}).most() == 2
}

// Every set of homes that the carer can get to, by sending kittens and taking them back.
fn reachable(season: Season) -> List<Homes> {
  var reached: List<Homes> = [Homes {}], at = 0
  while at < reached.size {
    adoptions = Adoptions(season, reached[at])
    expect adoptions.homes == reached[at]
    for cat in kittens {
      sent = adoptions.trips(cat).filter_map(trip => adoptions.after(trip))
      for homes in sent + [adoptions.homes.without(cat)] {
        if not reached.has(homes) { reached.push(homes) }
      }
    }

    at += 1
  }

  reached
}

// The same by another road: each family in turn picks from what the notebook lists for it.
fn from_the_notebook(season: Season) -> List<Homes> {
  if not season.have_families_come() { return [Homes {}] }

  diary = season.diary()
  var ways: List<Homes> = [Homes {}]
  for family in families_for(season.litter_number) {
    var picks: List<List<Cat>> = family.pairs(diary).map(pair => [pair.bigger, pair.smaller])
    for cat in kittens {
      if family == :old_hand or family.answer(diary, cat) is some(:yes(_)) { picks.push([cat]) }
    }

    for before in copy ways {
      for pick in picks.filter(cats => cats.all(cat => before.of(cat) is none)) {
        var homes = before
        for cat in pick { homes = homes.giving(cat, family) }
        ways.push(homes)
      }
    }
  }

  ways
}

test "the carer can get to just the homes that the notebook offers, and the best is the most" {
  set_time_limit(2m)
  litter_number = each(0..10)
  for season in [
    foster(litter_number, haphazard),
    foster(litter_number, thoughtful),
    usual_season(litter_number),
  ] {
    (reached, offered) = (reachable(season), from_the_notebook(season))
    expect reached.size == offered.size and offered.all(homes => reached.has(homes))
    for chosen in [Homes {}, reached[reached.size / 2]] {
      expect Adoptions(season, chosen).most() == reached.map(homes => homes.found()).max()
    }
  }
}
