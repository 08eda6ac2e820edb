// A network never carries more when its units have less.
part of network

pub proof fn less_share_less_flow(network: Network, low: fn(Str) -> Int, high: fn(Str) -> Int) {
  require every name: Text { 0 <= low(name) <= high(name) }
  claim 0 <= network.flow_with(low) <= network.flow_with(high)

  if network is :series(parts) | :parallel(parts) {
    prove every part in parts { 0 <= part.flow_with(low) <= part.flow_with(high) } by {
      less_share_less_flow(part, low, high)
    }
  }
}
