import random { Rng }

const sizes: List<Int> = [0, 1, 63, 64, 99, 100, 127, 128, 1 << 62, Int.max_value()]

fn any_label(edit rng: Rng) -> Label { Label.read("{rng.below(4)}") else panic("that's a label") }

fn any_labels(edit rng: Rng) -> Set<Label> {
  Set.of(List.filled_by(rng.below(3), _ => any_label(edit rng)))
}

fn any_scope(edit rng: Rng) -> Scope {
  least = rng.below(sizes.size)
  most = sizes[rng.between(least, sizes.size - 1)]
  Scope {
    regions: any_labels(edit rng),
    industries: any_labels(edit rng),
    min_employees: sizes[least],
    max_employees: if rng.chance(0.8) { most } else { none },
  }
}

test "it finds just the territories that trying each one does, and each once" (seed: Int) {
  var rng = random.new(seed), index = ScopeIndex.empty()
  territories =
    List.filled_by(40, n => Territory { name: "T{n % 30}", covers: any_scope(edit rng) })
  for territory in territories { index.add(territory) }

  for employees in sizes {
    profile = Profile { region: any_label(edit rng), industry: any_label(edit rng), employees }
    var found = List<Name>()
    index.find(profile, edit found)
    covering = territories.filter(territory => territory.covers.covers(profile))
    expect found.sorted() == Set.of(covering.map(territory => copy territory.name)).keys().sorted()
  }
}
