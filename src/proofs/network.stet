// A network never carries more when its units have less.
part of network

proof fn least_is_monotonic(low: [Int], high: [Int]) {
  require low.size == high.size, every i in 0..low.size { 0 <= low[i] <= high[i] }
  claim 0 <= least(low) <= least(high)
}

pub proof fn less_share_less_flow(network: Network, low: fn(Str) -> Int, high: fn(Str) -> Int) {
  require every name: Text { 0 <= low(name) <= high(name) }
  claim 0 <= network.flow_with(low) <= network.flow_with(high)

  if network is :series(parts) | :parallel(parts) {
    prove every part in parts { 0 <= part.flow_with(low) <= part.flow_with(high) } by {
      less_share_less_flow(part, low, high)
    }

    least_is_monotonic(
      parts.map(part => part.flow_with(low)),
      parts.map(part => part.flow_with(high)),
    )
  }
}
