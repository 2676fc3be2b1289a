// Why `names` can stop reading spare names once it has enough.

part of groupings

proof fn usable_names_only_grow<T: Key + Copy + Owned, Name: Key + Copy>(
  spare_names: [Name],
  rows: [(T, Name)],
  done: Int,
  end: Int,
) {
  require 0 <= done <= end <= spare_names.size
  claim count_usable(spare_names, rows, done) <= count_usable(spare_names, rows, end)

  if end > done { usable_names_only_grow(spare_names, rows, done, end - 1) }
}
