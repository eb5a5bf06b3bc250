# Notes

## Open questions
- **May lane assignment change a route's lane partway?** The spec assigns "routes to separate lanes", so each route gets one lane from end to end. Routes that the user supplies may change lanes at any node, and are checked as given.
- **Does "runs out of lanes" mean that no assignment exists?** No. Finding the fewest lanes is NP-hard, so it means that this package's greedy search found no lane for some route.
- **Should `describe` refuse a circle that names a link which the network lacks?** It doesn't, since a circle is still worth reading after a link has been removed. It can't tell if the remaining links were renumbered, and then shows the nodes that those numbers have now.

## Rules that must always hold
1. If my routes are declared safe, no channels wait on each other in a circle, so my packets can't jam.
2. If I'm shown a circle, it's real, and the routes that are blamed for it are the ones that make it.
3. In a connected network of two-way links, the rebuilt routes get me from every node to every other, and so does the rebuilt table.
4. A rebuilt route never climbs after it has descended, and the rebuilt routes can't jam. The same goes for packets that follow the rebuilt table.
5. Assigning lanes never changes, drops or reorders my routes' paths.
6. I get either safe routes that fit in the lanes I have, or a failure.
7. If a call refuses my network, routes or table, the reason that it gives is true.

## Other rules
- Several links may join the same two nodes, and a link may lead from a node to itself. `route` takes the first link between two nodes.
- A route from a node to itself may be empty. It makes no waits, and needs no lane.
- `check` shows one circle, which is a shortest one through its first channel. There may be others, and shorter ones.
- `assign_lanes` ignores the lanes that routes came with, so it may run out on routes that were already safe by changing lanes partway.
- A route that takes a link twice can be safe if it changes lanes, but `assign_lanes` refuses it with `RepeatedLink`.
- A forwarding table may leave out pairs, but a packet that sets out by an entry has to arrive. A node's entry for itself gives an empty route.
- A link is two-way if the network has one in the opposite direction. Rebuilt routes use one-way links too, but the two-way links alone have to connect the network, and only they count toward a node's distance from the root.
- Of two nodes that are equally far from the root, the higher is the one that a breadth-first search finds first, trying links in their order.
- Rebuilt routes and tables make no attempt to spread the load.
