// The parts of some earlier batches are all renamed to each part of a new one.
data Batch { is_large: Bool, is_heir_of: [Bool; 4] }
type Batches = List<Batch> where it.size <= 5

test "a part's predecessors are those of its former names that none of the others has had" (
  batches: Batches,
) {
  var names = Names.new(), earlier = List<List<Text>>()
  for i, batch in batches {
    heirs = List.filled_by(if batch.is_large { few_names + 1 } else { 2 }, j => "{i} {j}")
    var parts = List<Text>()
    for j, others in earlier {
      if batch.is_heir_of[j] { parts.extend(others) }
    }

    _ = names.note_arrivals(heirs)
    names.rename_all(Map.of(heirs, heir => (copy heir, copy parts)))
    earlier.push(heirs)
  }

  groups = names.predecessors()
  for batch in earlier {
    formers = names.entries[batch[0]].former_names.keys()
    position = names.entries.position(batch[0]) else panic("it has arrived")
    expect groups[position].map(part => copy names.entries.key_at(part)) == formers.filter(
      name => not formers.any(other => names.entries[other].former_names.has(name))
    )
  }
}
