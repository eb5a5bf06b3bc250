# Notes

## Open questions
None.

## Rules that must always hold
1. If my routes are declared safe, no channels wait on each other in a circle, so my packets can't jam.
2. If I'm shown a circle, it's real, and the routes that are blamed for it are the ones that make it.
3. In a connected network of two-way links, the rebuilt routes get me from every node to every other, and so does the rebuilt table.
4. A rebuilt route never climbs after it has descended, and the rebuilt routes can't jam. The same goes for packets that follow the rebuilt table.
5. Assigning lanes never changes, drops or reorders my routes' paths or my table's entries, apart from their lanes.
6. I get either safe routes, or a safe table, using only lanes that each link has, or a failure.
7. If a call refuses my network, routes, table or lane counts, the reason that it gives is true.
8. When lanes are assigned hop by hop, routes or a table that are already safe within my lanes are never refused or altered.

## Other rules
- Several links may join the same two nodes, and a link may lead from a node to itself. `route` takes the first link between two nodes.
- A route from a node to itself may be empty. It makes no waits, and needs no lane.
- `check` shows one circle, which is a shortest one through its first channel. There may be others, and shorter ones.
- `assign_lanes` ignores the lanes that routes came with, so it may run out on routes that were already safe.
- A route that takes a link twice can be safe if it changes lanes, but `assign_lanes` refuses it with `RepeatedLink`.
- Hop by hop, routes that aren't already safe within their lanes are placed in order, each from its last hop back. The last hop takes lane 0. Each earlier hop tries the lane of the hop after it, then the higher lanes going up, then the lower ones going down, and takes the first that its link has in which its wait closes no circle. Running out means only that this rule found no lane.
- A table gets the lanes that its routes would get hop by hop. If it runs out, the entry that's named is the one whose route can't be placed, so the link may be further along than the entry's own.
- A node's entry for itself is never used, so it's kept as it is, whatever its link and lane, and doesn't count against the lanes.
- A link needs its highest lane in use plus one, or 0 if it's idle. That can be one more than a `Size` holds, so these counts have the type `LaneCount`.
- A forwarding table may leave out pairs, but a packet that sets out by an entry has to arrive. A node's entry for itself gives an empty route.
- A link is two-way if the network has one in the opposite direction. Rebuilt routes use one-way links too, but the two-way links alone have to connect the network, and only they count toward a node's distance from the root.
- Where several nodes are cut off, `NotConnected` names the first that no link leads to, or else the first of them.
- A link from a node to itself neither climbs nor descends. It may only follow a climb, and only a descent may follow it. Rebuilt routes never take one.
- Of two nodes that are equally far from the root, the higher is the one that a breadth-first search finds first, trying links in their order.
- Rebuilt routes and tables make no attempt to spread the load.
