import pagelend { Routes }

test "a machine gives the plain one's answers" (seed: u64, is_tight: Bool, keeps_few: Bool) {
  set_time_limit(120s)
  compare(Trial {
    seed,
    steps: 300,
    pages: if is_tight { 20 } else { 150 },
    sizes: [100, 4096, 6400, 12_288, 12_000, 24_576, 24_000],
    routes: if keeps_few { Routes { history: 2, max_ready: 2 } } else { Routes {} },
  })
}

test "so does one with feeds" (seed: u64, is_tight: Bool, keeps_few: Bool) {
  set_time_limit(120s)
  compare(Trial {
    seed,
    steps: 600,
    pages: if is_tight { 30 } else { 200 },
    sizes: [100, 4096, 6400, 12_288, 24_576, 24_000],
    routes: if keeps_few { Routes { history: 2, max_ready: 2 } } else { Routes {} },
    has_feeds: true,
  })
}
