# gridlock
Packets or carts that hold one link while they wait for the next can jam in a circle. This Stet package checks routes for such circles, and shows one with the routes that make it. It can then cure them by moving routes into separate lanes, or by building new routes that climb toward a root and descend, but never climb again (up\*/down\* routing).

Add it to your program with `stet add PATH/TO/THIS/FOLDER net/gridlock`.

```stet
import net/gridlock { Network, UpDown, two_way }

fn main() {
  // Four nodes in a ring, each of which sends two hops clockwise.
  network = Network(4, two_way([(0, 1), (1, 2), (2, 3), (3, 0)]))
  routes = List.filled_by(4, i => network.route([i, (i + 1) % 4, (i + 2) % 4]))

  match network.check(routes) {
    :safe => Console.print("safe")
    :circle(circle) => Console.print(network.describe(circle))
  }

  // Keep the paths, and use up to two lanes.
  in_lanes = network.assign_lanes(routes, 2)
  Console.print("lanes: {in_lanes.map(route => route.channels[0].lane)}")

  // Or keep to one lane, and get new paths.
  rebuilt = UpDown(network, root: 0).routes()
  Console.print("{rebuilt.size} new routes")
}
```
```
0->1 (link 0, lane 0) waits on 1->2 (link 2, lane 0): route 0
1->2 (link 2, lane 0) waits on 2->3 (link 4, lane 0): route 1
2->3 (link 4, lane 0) waits on 3->0 (link 6, lane 0): route 2
3->0 (link 6, lane 0) waits on 0->1 (link 0, lane 0): route 3
lanes: [0, 0, 0, 1]
12 new routes
```
demo/main.stet is a longer example.

## The calls
Nodes, links, lanes and routes are numbered from 0. A `Link` goes one way, and a `Channel` is one lane of one link. A `Route` has a source, a destination and a list of channels, and may change lanes as it goes.

| Call | What it does | It fails with |
|-|-|-|
| `Network(node_count, links)` | Makes a network. `two_way(pairs)` gives a link in each direction for each pair. | `UnknownNode` |
| `network.route(nodes, lane)` | Makes the route through one or more nodes. The lane is 0 by default. | `UnknownNode`, `NoLink` |
| `network.follow(table)` | Gives a route for each entry of a forwarding table, which maps `Entry { node, destination }` to the next channel. | `BadEntry`, for a loop or a dead end |
| `network.validate(routes)` | Checks that each route follows the links to its destination. | `BadRoute` |
| `network.check(routes)` | Returns `:safe` or `:circle(circle)`, which `network.describe` puts in words. It calls a link that the network lacks "an unknown link". | `BadRoute` |
| `wait_graph(routes)` | Gives the graph of which channel waits on which. `blame(routes, waits)` finds the routes behind any of its edges. | |
| `network.assign_lanes(routes, lane_count)` | Puts each route, in turn, in the lowest lane where it closes no circle. This may use more lanes than the best assignment would. | `OutOfLanes`, `RepeatedLink`, `BadRoute` |
| `UpDown(network, root)` | Orders the nodes under a root. `bans(first, second)` says whether a turn between two links is banned. | `UnknownNode`, `NotConnected` |
| `up_down.routes()` | Builds a route for every pair of different nodes. `routes_to(destination)` builds just one destination's, which takes far less memory. | |

"Safe" is about these routes alone. It supposes that each channel has its own queue, and that a packet leaves the network once it arrives.

On the million routes of a 1,024-node network, checking or rebuilding takes about 0.2 s. Assigning lanes takes 0.5 s on a torus, and 5 s on an irregular network that needs 19 lanes. A route takes 16 bytes a hop.

## What's proved
- `check` says `:safe` exactly when no channels wait on each other in a circle. Then no packets can jam, even ones that hold several channels at once.
- A circle that's shown is real, and each of its steps names all the routes that make that wait, and no others.
- `check` fails only for a route that doesn't follow the links from its source to its destination, and always does for one.
- The wait graph has every wait that the routes make, and no others.
- `UpDown` accepts any root in a network whose two-way links connect it. Its routes then join every pair of nodes along real links, and are safe.
- A rebuilt route never climbs after it has descended, and is as short as the banned turns allow. Any routes of your own that avoid those turns are safe too.
- Checking and rebuilding always finish, and don't panic, given enough memory and a destination that exists.
- If `assign_lanes` succeeds, each route keeps its position and its path, and is in one of the lanes that you allowed.
- If `follow` succeeds, each route takes the channels that the table gives, and arrives.

## What's checked on every call
`assign_lanes` passes its answer through `check`, and would panic rather than return routes that aren't safe.

## What's only tested
- That `assign_lanes` picks the lowest lane that fits, and runs out only when none does. It's compared with a slow model of jamming packets.
- That "up" means nearer the root, that rebuilt routes come in order and in lane 0, and that `NotConnected` names a node that's cut off.
- That `follow` refuses only broken tables.
- That a circle takes no needless detour, the text of `describe`, and the details of each failure.
