// Assigning lanes has to take seconds for a million hops or entries, and little memory however many
// lanes it needs.

import tasks
import ./workloads {
  Tally, grid, grid_routes, spread_table, switch_square, tally, tally_hops, tally_routes, tours,
}

data Wrong { job: Text }

fn run<E: Copy>(job: Str, expected: Tally, work: concurrent fn() -> Tally fails E) {
  start = Clock.monotonic()
  found = tasks.isolated(limits: tasks.Limits { cpu: :total(20s) }, work)
  Console.print("{(Clock.monotonic() - start).ms()} ms, {found.lanes} lanes: {job}")
  if found != expected { fail Wrong { job } }
}

fn run_grid() {
  network = grid(200)
  routes = grid_routes(200, 7500)
  run("a grid, by hop", Tally { lanes: 9, sum: 1_974_612 }, () => {
    tally_hops(network.assign_hop_lanes(routes, :all(100_000)))
  })

  run("a grid, by route", Tally { lanes: 11, sum: 15_574 }, () => {
    tally_routes(network.assign_lanes(routes, 100_000))
  })
}

fn run_switches() {
  network = switch_square(32)
  table = spread_table(network)
  run("a square of switches, as a table", Tally { lanes: 2, sum: 225_680 }, () => {
    tally(network.assign_table_lanes(table, :all(100_000)).values())
  })
}

fn run_tours() {
  (network, routes) = tours(2000)
  start = Clock.monotonic()
  found = tasks.isolated(limits: tasks.Limits { memory: 100 << 20 }, () => {
    tally_routes(network.assign_lanes(routes, 100_000))
  })

  Console.print("{(Clock.monotonic() - start).ms()} ms, {found.lanes} lanes: tours, by route")
  if found != Tally { lanes: 671, sum: 639_396 } { fail Wrong { job: "tours" } }
}

fn main() {
  run_grid()
  run_switches()
  run_tours()
}
