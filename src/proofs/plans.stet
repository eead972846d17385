// Why a plan is refused only if no series of washes would do.
part of plans

proof fn stuck_means_hopeless(layers: [Layer], left: [Layer], asked: Set<Int>, grid: Table) {
  require advice.is_stuck(left, asked, grid), every layer in left { layers.has(layer) }
  require left.any(layer => asked.has(layer.line))
  claim is_hopeless(layers, asked, grid)

  prove every washes: List<Wash> { not advice.takes_off_exactly(washes, layers, asked, grid) } by {
    if advice.takes_off_exactly(washes, layers, asked, grid) {
      advice.stuck_for_good(washes, layers, left, asked, grid)
    }
  }
}
