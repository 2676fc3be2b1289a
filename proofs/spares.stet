// Why `give_spares` gives each group a name of its own, and counts the missing names exactly.

part of groupings

// Whether this only adds to `before`, by giving groups that had no name an unused one each, in
// order.
spec fn Naming.adds_to<Name: Key + Copy>(self, before: Naming<Name>) -> Bool {
  begins_with(@used, before.used)
    and @given.size == before.given.size
    and every new, found in @given {
      if before.given[new] is some(at) {
        found == at
      } else if found is some(at) {
        before.used.size <= at < @used.size and every earlier in 0..new {
          if before.given[earlier] is none { @given[earlier] is some(other) and other < at }
        }
      }
    }
}

// Whether it does so for all of them.
spec fn Naming.completes<Name: Key + Copy>(self, before: Naming<Name>) -> Bool {
  @adds_to(before) and every found in @given { found is not none }
}

// How many different names there are among the first `end` spare ones that aren't in the set.
spec fn count_unused<Name: Key + Copy>(spare_names: [Name], used: Set<Name>, end: Int) -> Int {
  name = spare_names.get(end - 1) else return 0
  is_unused = not spare_names[..end - 1].has(name) and not used.has(name)
  count_unused(spare_names, used, end - 1) + Int(is_unused)
}
