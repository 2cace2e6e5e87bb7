import ../rules/families { wish_of }

test "a numbered family's wish names the count that it goes by" {
  for family in Family.all {
    needed = wish_of(family)?.needs else continue
    expect wish(family).contains(if family == :dog_walker { " twice" } else { " {needed} " })
  }
}
