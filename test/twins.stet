// Compares the package with the plain machine, for longer than an ordinary test can, and on buffers
// that span several directory entries.
import pagelend { Routes }
import ../tests/twins { Trial, compare, compare_session }

fn main() {
  compare_session(ticks: 12, touched: 12_441_600)
  compare_session(ticks: 1900, touched: 64)
  for seed in 0..12 {
    routes = [
      Routes {},
      Routes { history: 3, max_ready: 5 },
      Routes { history: 1, max_ready: 1000 },
      Routes { history: seed % 8, max_ready: seed % 8 % 3 },
    ][seed % 4]

    // With so many sizes, memory is soon in fragments.
    assorted = List.filled_by(140, number => 1 + number * 3001)
    compare(Trial {
      seed: u64(seed),
      steps: 8000,
      pages: 200 + seed * 127,
      sizes: assorted,
      routes,
    })

    large: List<Int> = [6400, 262_144, 1_000_000, 512 * 4096, 3_110_400, 4_500_000]
    compare(Trial { seed: u64(seed), steps: 600, pages: 2000 + seed * 500, sizes: large, routes })
    for (steps, pages, sizes) in [(8000, 400, assorted), (1500, 4000, large)] {
      compare(Trial {
        seed: u64(seed),
        steps,
        pages: pages + seed * pages / 4,
        sizes,
        routes,
        has_feeds: true,
      })
    }
  }
}
