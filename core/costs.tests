test "each kind of work is charged at its own price" {
  costs = Costs {
    copied_byte: 1,
    zeroed_byte: 10,
    page_edit: 100,
    directory_edit: 1000,
    remap: 10_000,
  }

  work = Work { copied_bytes: 1, zeroed_bytes: 2, page_edits: 3, directory_edits: 4, remaps: 5 }
  expect costs.price(work) == 54_321
  expect work.since(Work {}) == work and work.since(work) == Work {}
}
