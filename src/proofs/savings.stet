// What happens when one struct's size changes.
part of savings

proof fn only_holders_change(
  survey: Survey,
  holders: [List<Size>],
  sizes: [Size],
  index: Size,
  size: Size,
) {
  require are_holders(survey, holders) and sizes.size == holders.size and index < sizes.size
  claim every at, each in survey.structs {
    holders[index].has(at)
      or size_given(each, sizes.with_item_at(index, size)) == size_given(each, sizes)
  } by {
    plan.size_follows_contents(each, sizes, sizes.with_item_at(index, size))
  }
}

proof fn bytes_change_by(sizes: [Size], live: [Count], index: Size, size: Size) {
  require index < sizes.size and index < live.size
  claim bytes_of(sizes.with_item_at(index, size), live)
    == bytes_of(sizes, live) + size * live[index] - sizes[index] * live[index]

  last = sizes.size - 1
  if index < last {
    prove sizes.with_item_at(index, size)[..last] == sizes[..last].with_item_at(index, size)
    bytes_change_by(sizes[..last], live, index, size)
  } else {
    prove sizes.with_item_at(index, size)[..last] == sizes[..last]
  }
}
