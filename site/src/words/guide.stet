// What the page tells the carer about the cats and the toys.
import ../rules/cats { Cat, Toy }

pub table role_of(cat: Cat) -> Str {
  :bully   => "the bully"
  :bruiser => "the bruiser"
  :scamp   => "the scamp"
  :dreamer => "the dreamer"
  :runt    => "the runt"
  :elder   => "the old cat"
}

pub table toy_hint(toy: Toy) -> Str {
  :bare   => "A plain wrestle, which the bigger cat tends to win."
  :string => "Two who won't wrestle bat it together, and make up."
  :box    => "The smaller cat springs out, and is likelier to win."
  :tunnel => "Just pounces and a chase. Nobody gets pinned."
}
