# Notes

## Open questions
None.

## Rules that must always hold
1. If my routes are declared safe, no channels wait on each other in a circle, so my packets can't jam.
2. If I'm shown a circle, it's real, and the routes that are blamed for it are the ones that make it.
3. In a connected network of two-way links, the rebuilt routes get me from every node to every other, and so does the rebuilt table.
4. A rebuilt route never climbs after it has descended, and the rebuilt routes can't jam. The same goes for packets that follow the rebuilt table.
5. Assigning lanes never changes, drops or reorders my routes' paths or my table's entries, apart from their lanes.
6. I get either safe routes, or a safe table, using only lanes that each link has, or a failure.
7. If a call refuses my network, routes, table or lane counts, the reason that it gives is true.
8. When lanes are assigned hop by hop, routes or a table that are already safe within my lanes are never refused or altered.
9. Sharing traffic never changes how many hops my packet takes through the rebuilt table, or an entry that has only one choice.
10. Each of my routes, hops and entries gets just the lane that README.md's rule gives it, and a refusal has the reason that the rule gives, however the search is sped up.
11. Assigning lanes takes memory in proportion to my links and my routes or entries, however many lanes they need.

## Other rules
- Several links may join the same two nodes, and a link may lead from a node to itself. `route` takes the first link between two nodes.
- A route from a node to itself may be empty. It makes no waits, and needs no lane.
- `check` shows one circle, which is a shortest one through its first channel. There may be others, and shorter ones.
- A route that takes a link twice can be safe if it changes lanes, but `assign_lanes` refuses it with `RepeatedLink`.
- If a table runs out of lanes, the entry that's named is the one whose route can't be placed, so the link may be further along than the entry's own.
- A node's entry for itself is never used, so its link and lane don't count against the lanes that the links have.
- The largest lane needs a count that's one more than a `Size` holds. So counts have the type `LaneCount`, and a list of them has to be a `List<LaneCount>`.
- A forwarding table may leave out pairs, but a packet that sets out by an entry has to arrive. A node's entry for itself gives an empty route.
- A link is two-way if the network has one in the opposite direction. Rebuilt routes use one-way links too, but the two-way links alone have to connect the network, and only they count toward a node's distance from the root.
- Where several nodes are cut off, `NotConnected` names the first that no link leads to, or else the first of them.
- A link from a node to itself neither climbs nor descends. It may only follow a climb, and only a descent may follow it. Rebuilt routes never take one.
- Of two nodes that are equally far from the root, the higher is the one that a breadth-first search finds first, trying links in their order.
