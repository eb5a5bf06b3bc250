# gridlock
Packets or carts that hold one link while they wait for the next can jam in a circle. This Stet package checks routes for such circles, and shows one with the routes that make it. It can then cure them by moving routes, or their single hops, into separate lanes, or by building new routes that climb toward a root and descend, but never climb again (up\*/down\* routing).

Add it to your program with `stet add PATH/TO/THIS/FOLDER net/gridlock`.

```stet
import net/gridlock { Network, UpDown, two_way }

fn main() {
  // Four nodes in a ring, each of which sends two hops clockwise.
  network = Network(4, two_way([(0, 1), (1, 2), (2, 3), (3, 0)]))
  routes = List.filled_by(4, i => network.route([i, (i + 1) % 4, (i + 2) % 4]))

  match network.check(routes) {
    :safe => Console.print("safe")
    :circle(circle) => Console.print(network.describe(circle))
  }

  // Keep the paths, and use up to two lanes.
  in_lanes = network.assign_lanes(routes, 2)
  Console.print("lanes: {in_lanes.map(route => route.channels[0].lane)}")

  // Or let routes change lanes partway, which mostly takes fewer.
  by_hop = network.assign_hop_lanes(routes, :all(2))
  Console.print("lanes for each link: {network.lanes_needed(by_hop)}")

  // Or keep to one lane, and get new paths.
  rebuilt = UpDown(network, root: 0).routes()
  Console.print("{rebuilt.size} new routes")
}
```
```
0->1 (link 0, lane 0) waits on 1->2 (link 2, lane 0): route 0
1->2 (link 2, lane 0) waits on 2->3 (link 4, lane 0): route 1
2->3 (link 4, lane 0) waits on 3->0 (link 6, lane 0): route 2
3->0 (link 6, lane 0) waits on 0->1 (link 0, lane 0): route 3
lanes: [0, 0, 0, 1]
lanes for each link: [1, 0, 1, 0, 1, 0, 2, 0]
12 new routes
```
demo/main.stet is a longer example.

## Which cure to choose
- **A lane for each hop** (`assign_hop_lanes` or `assign_table_lanes`) is the one to try first if a packet can change lanes at a node. It keeps your paths, needs few lanes, allows for links that differ, and leaves alone what's already safe.
- **One lane per route** (`assign_lanes`) is for packets that have to keep their lane from end to end. It keeps your paths too, but a large network can take many lanes. It's greedy, and ignores the lanes that routes came with, so it may refuse routes that were already safe.
- **Rebuilding** (`UpDown`) is for when you have just one lane, or the others run out. It needs two-way links that connect the network. It replaces your paths, so the busiest link can get many times busier. The rebuilt table shares its traffic among equally good links, by the rule below, but the rebuilt routes don't. The table can still leave switches idle, and its journeys can be far longer than the rebuilt routes.

## Time and memory
These are the lanes and times measured for shortest routes. The grid has 7,500 routes between random nodes, with a million hops in all. The others have a route for each pair of nodes, which for 1,024 nodes is a million.

| Network | One lane per route | A lane for each hop | The same, as a table |
|-|-|-|-|
| Irregular, 1,024 nodes | 19 lanes, 1.2 s | 5 lanes, 0.4 s | 5 lanes, 0.5 s |
| Torus, 32 by 32 | 3 lanes, 0.3 s | 3 lanes, 1 s | 3 lanes, 0.4 s |
| 32 by 32 switches, each joined to its whole row and column | 2 lanes, 1.5 s | 2 lanes, 2 s | 2 lanes, 2.5 s |
| The same, with random ties and shuffled entries | 2 lanes, 3 s | 2 lanes, 3.5 s | 2 lanes, 5 s |
| Hypercube, 1,024 nodes | 22 lanes, 4 s | 6 lanes, 1.4 s | 6 lanes, 1.6 s |
| Grid, 200 by 200 | 11 lanes, 0.8 s | 9 lanes, 3 s | |
| The same, with each route's steps shuffled | 18 lanes, 2 s | 14 lanes, 5 s | |
| One-way ring of 64 | 32 lanes | 2 lanes | |

Repeated runs differed by up to a half. With one lane too few, the assignment by hop runs out within the same time. Checking or rebuilding a million routes takes 0.1 to 0.4 s. The two-hop routes round a ring of 100,000 nodes take up to about 0.3 s, whether they come in order, shuffled or every other one first. A million hops of random walks on 16 nodes take 490 lanes and 1.6 s by hop.

Two things are still slow:
- **Inputs several times as large,** since time grows faster than the number of different waits. Four million hops on a grid of 400 by 400, with shuffled steps, took 32 s by hop and 8 s by route. The five million entries for 48 by 48 switches took 18 s. A million-entry table for a grid of 100 by 100 took 2 s, but its million long routes, written out, took 8 s by hop and 11 to 16 s by route.
- **Thousands of lanes, with one lane per route,** since each route is tried in every lane below its own. 2,000 tours of 110 hops took 671 lanes and 2 s, but 8,000 took 2,382 lanes and 41 s. Lanes that aren't needed cost nothing.

Assigning lanes takes memory in proportion to the links and the routes or entries, however many lanes they need. That's up to about 450 bytes a hop, and far less where routes share their waits. The 2,000 tours take 90 MB in all. A route itself takes 16 bytes a hop, and `assign_table_lanes` never writes a table's routes out.

## The calls
Nodes, links, lanes and routes are numbered from 0. A `Link` goes one way, and a `Channel` is one lane of one link. A `Route` has a source, a destination and a list of channels, and may change lanes as it goes.

| Call | What it does | It fails with |
|-|-|-|
| `Network(node_count, links)` | Makes a network. `two_way(pairs)` gives a link in each direction for each pair. | `UnknownNode` |
| `network.route(nodes, lane)` | Makes the route through one or more nodes. The lane is 0 by default. | `UnknownNode`, `NoLink` |
| `network.follow(table)` | Gives a route for each entry of a forwarding table, which maps `Entry { node, destination }` to the next channel. | `BadEntry`, for a loop or a dead end |
| `network.validate(routes)` | Checks that each route follows the links to its destination. | `BadRoute` |
| `network.check(routes)` | Returns `:safe` or `:circle(circle)`, which `network.describe` puts in words. Use the same network for both: `describe` looks links up by number, and calls one that's missing "an unknown link". | `BadRoute` |
| `wait_graph(routes)` | Gives the graph of which channel waits on which. `blame(routes, waits)` finds the routes behind any of its edges. | |
| `network.assign_lanes(routes, lane_count)` | Puts each route, in turn, in the lowest lane where it closes no circle. This may use more lanes than the best assignment would. | `OutOfLanes`, `RepeatedLink`, `BadRoute` |
| `network.assign_hop_lanes(routes, counts)` | Gives each hop its own lane, by the rule below. `counts` is `:all(count)`, or `:per_link(list)` with a `LaneCount` for each link. A link whose count is 0 can't be used. | `BadLaneCounts`, `BadRoute`, `NoLaneForRoute`, in that order |
| `network.assign_table_lanes(table, counts)` | Does the same for a forwarding table, and changes only its lanes. A node's entry for itself is kept. | `BadLaneCounts`, `BadEntry`, `NoLaneForEntry`, in that order |
| `network.lanes_needed(routes)` | Gives a `LaneCount` for each link: its highest lane in use plus one, or 0 if it's idle. | `BadRoute` |
| `UpDown(network, root)` | Orders the nodes under a root. `bans(first, second)` says whether a turn between two links is banned. | `UnknownNode`, `NotConnected` |
| `up_down.routes()` | Builds a route for every pair of different nodes. `routes_to(destination)` builds just one destination's, which takes far less memory. | |
| `up_down.forwarding_table()` | Builds a safe forwarding table for the same pairs. A node that can get there by only descending does so, even where climbing would be shorter. | |

"Safe" is about these routes alone. It supposes that each channel has its own queue, and that a packet leaves the network once it arrives.

**Don't make a forwarding table from the first hops of `up_down.routes()`.** A packet would then switch to the route of each node that it passes, and can jam. Have each packet keep to its own route, or use `forwarding_table`.

`assign_hop_lanes` returns routes as they came if they're safe and every hop is in a lane that its link has. Otherwise it ignores their lanes, and places them in order, each from its last hop back to its first. The last hop takes lane 0. Each earlier hop tries the lane of the hop after it, then the higher lanes going up, then the lower ones going down, and takes the first that its link has in which its wait closes no circle. Running out means only that this rule found no lane. A route may take a link more than once.

To cure a table of your own, use `assign_table_lanes`. Or give `assign_lanes` all the routes that `follow` made from it, and set each entry's lane to that of its route.

## How the rebuilt table shares its traffic
A node's **choices** for a destination are its links to any node whose own journey there is exactly one hop shorter. Each of several parallel links is a choice, and a one-way link counts like any other. A node that can get there by only descending does so, so its climbing links aren't choices. List the choices in order of link number, and count them from 0. If there are k, the entry takes choice number (destination mod k).

There's one exception. A choice may descend to a node that would then have to climb, and such a turn can jam. It still counts toward k, but an entry that lands on one leaves out all such choices, and picks in the same way among the rest.

- **The root matters.** With 16 leaves that are each joined to 4 spines, and a leaf as the root, each spine carries 60 of the 240 journeys between leaves. With a spine as the root, it carries them all, since the other spines are below the leaves.
- **So does the numbering.** The rule doesn't measure load. If a node's traffic is all for even destinations, the second of two choices stays idle.
- **Most of a fat tree's core can stay idle,** and nothing warns you. In a three-level tree, the edge and the middle switches both pick by the same destination mod k, so each middle switch only ever uses one of its core switches. With 8 pods, and an edge switch as the root, 4 of the 16 core switches carry 224 each of the 896 journeys between pods, and 12 carry none.

To cure that, keep the wiring, and have each pod list its links to the core from a different start. For pod `p`, middle switch `m` and `c` from 0 to 3, all 16 then carry 56 each:

| The pairs of middle and core switches, by `p`, `m` and `c` | Core switches in use |
|-|-|
| `(32 + 4 * p + m, 64 + 4 * m + c)` | 64, 69, 74 and 79 |
| `(32 + 4 * p + m, 64 + 4 * m + (c + p) % 4)` | All of 64 to 79 |

The time to build a table grows with the nodes times the links. For the million entries of 1,024 nodes, it's 0.1 s with 4,096 links, 0.5 s with 63,000 and 2 s with 123,000. With a link from every node to every other, it's 6 s if they're listed node by node, and 17 s if they come from `two_way`.

## How long the rebuilt table's journeys are
**A journey through the table can be hundreds of times as long as the rebuilt route,** because a node that can get there by only descending does so. Join a hub to each of 1,023 nodes, join those in a ring, and take the hub as the root. No rebuilt route has more than 2 hops, but packets that follow the table take 171 on average, and up to 1,021.

To find out for your own network, follow the table and count the hops. Do it for one destination at a time, since all the journeys of that example would take gigabytes.
```stet
fn print_longest_trips(up_down: UpDown) {
  table = up_down.forwarding_table()
  var longest_journey = 0, longest_route = 0
  for destination, entries in table.keys().group_by(entry => entry.destination) {
    for journey in up_down.network.follow(Map.of(entries, entry => (entry, table[entry]))) {
      longest_journey = max(longest_journey, journey.channels.size)
    }

    for route in up_down.routes_to(destination) {
      longest_route = max(longest_route, route.channels.size)
    }
  }

  Console.print("up to {longest_journey} hops by the table, and {longest_route} by the routes")
}
```
If the journeys are too long, try another root, or have each packet keep to its own rebuilt route.

## What's proved
Checking:
- `check` says `:safe` exactly when no channels wait on each other in a circle. Then no packets can jam, even ones that hold several channels at once.
- A circle that's shown is real, and each of its steps names all the routes that make that wait, and no others.
- `check`, `validate` and `assign_lanes` fail with `BadRoute` exactly when a route doesn't follow the links from its source to its destination, and they name the first such route, and a flaw that it really has.
- The wait graph has every wait that the routes make, and no others.

Making routes:
- Given at least one node, `route` succeeds exactly when the nodes exist and a link leads from each to the next. It visits those nodes, in your lane, by the first link between each two. If it fails, it names a node or a link that you asked for and the network lacks.
- `follow` succeeds exactly when the packet of every entry arrives. Each route then takes the channels that the table gives. `BadEntry` names an entry whose packet never arrives, and gives a true reason.

Assigning one lane per route:
- The answer is safe. Each route keeps its position and its path, and is wholly in one of the lanes that you allowed.
- Each route is in the lowest lane where it's safe beside the routes before it. Routes that follow the links are refused only if one of them has no such lane.
- So one lane is enough if the routes would all be safe in it, and it never runs out if you allow a lane for each route.
- The route that `RepeatedLink` names takes that link twice. The one that `OutOfLanes` names would be unsafe in every lane, given where the routes before it went.

Assigning a lane to each hop:
- The answer is safe, and uses only lanes that each link has. Each route keeps its position and its path.
- Routes that are already safe within your lanes come back unchanged. Otherwise each hop is in just the lane that the rule gives it.
- It fails with `BadLaneCounts` exactly when the list has the wrong length, and gives both lengths. Otherwise it fails with `BadRoute` exactly when a route is broken, and names the first, and a flaw that it really has.
- `NoLaneForRoute` names the first route that the rule can't place, and the link where it got stuck. That link has no lanes, or each would close a circle with the hops already placed.
- The rule never runs out if every link has as many lanes as the longest route has hops.
- `lanes_needed` gives each link its highest lane in use plus one, or 0, and refuses just what `validate` does. Assigning your routes again, with the counts that their answer needs, gives the same answer.
- `assign_table_lanes` changes only lanes, and keeps the entries' order. Packets that follow the new table take just the lanes that `assign_hop_lanes` would give the old table's routes, so they're safe and within your lanes.
- A table that's already safe within your lanes comes back unchanged. So does a node's entry for itself, even if its link lacks that lane.
- A table's counts are checked first, in the same way. It then fails with `BadEntry` exactly when some packet never arrives, and names such an entry, with a true reason. `NoLaneForEntry` names the entry of the first route that the rule can't place, and the link.

When any of these assignments runs out, it's only proved that its own rule found no lane. Another way of placing the routes may still fit your lanes.

Rebuilding:
- `UpDown` accepts any root in a network whose two-way links connect it. No path of two-way links joins the root to a node that `NotConnected` names.
- Its routes join every pair of different nodes along real links, and are safe. There's one for each pair, in lane 0, by destination and then by source.
- A link toward the root climbs, and one away from it descends, where distance is counted in two-way links.
- The turn from descending to climbing is banned. No other turn is, except some onto or off a link from a node to itself.
- A rebuilt route never climbs after it has descended, so it never moves toward the root once it has moved away. It's as short as the banned turns allow.
- Routes of your own are safe too, if `bans` is false for every turn that they make.
- The forwarding table has an entry in lane 0 for each pair of different nodes, and no others. Every packet that follows it arrives, makes no banned turn and can't jam, so `follow` accepts it and `check` says `:safe`.
- Each entry takes the link that the rule for sharing gives it, including the exception. Sharing never changes how many hops a packet takes, or an entry that has one choice. These rules start from each node's journey without sharing, and finding those journeys is only tested.

`route`, `follow`, `check`, `describe`, `assign_lanes`, `assign_hop_lanes`, `assign_table_lanes`, `lanes_needed`, `UpDown(…)`, `routes`, `routes_to` and `forwarding_table` always finish, given enough memory, and don't panic, apart from the caller's mistakes below.

The proofs assume the standard library's own claims. They don't cover time or memory.

## What's checked on every call
It's a caller's mistake, and panics, to give `route` no nodes, `routes_to` a node that doesn't exist, or `climbs`, `descends` or `bans` a link that doesn't exist.

## What's only tested
- Which way a link climbs between two nodes that are equally far from the root. That it either climbs or descends is proved.
- That a circle takes no needless detour.
- That a table is safe once each entry has the lane that `assign_lanes` gave its route.
- That where several entries are bad, `assign_table_lanes` names the same one as `follow`.
- The order of the forwarding table's entries.
- That each node's journey in the table, before sharing, is the right one: the shortest that only descends if there is one, and otherwise a climb to the neighbor whose own journey is shortest.
- How evenly spines and core switches share journeys, and how long the journeys round a hub are.
- The text of `describe` and of each failure, and the order of the wait graph's edges.
- That `check`, `assign_lanes`, `assign_hop_lanes`, `UpDown(…)` and `routes_to` take memory in proportion to the links and the routes, and `assign_table_lanes` to the links and the entries, however many lanes are needed, and that a large number for a node, a lane or a lane count costs none.
- That a million routes can be handled, which test/full_size.stet runs.
- That each way of assigning lanes takes at most 20 s for a million hops on a grid, or a million pairs of switches. test/lane_speed.stet runs fixed inputs of that size, test/drawn_speed.stet draws smaller ones of many shapes, and slow/drawn_speed.sh draws them at full size.
- That a project which imports the package can run and prove the first example above. test/import.sh does that.

Checking, both kinds of lane assignment and rebuilding are also compared with slow models. All but checking are tried on random networks that have one-way links, doubled links and loops.
