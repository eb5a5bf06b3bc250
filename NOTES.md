# Notes

## Open questions
- **May lane assignment change a route's lane partway?** The spec assigns "routes to separate lanes", so each route gets one lane from end to end. That can cost many lanes: all the routes round a one-way ring of 64 nodes take 32, where changing lanes at one node would take 2. Routes that the user supplies may change lanes at any node, and are checked as given.
- **Does "runs out of lanes" mean that no assignment exists?** No. Finding the fewest lanes is NP-hard, so it means that this package's greedy search found no lane for some route. It can even refuse routes that came safe in the lanes allowed. On a one-way ring of 5, the routes 1 to 0, 3 to 1, 3 to 2 and 0 to 4 are safe in lanes 1, 0, 0 and 1, but run out of two. The alternative is to return such routes as they came, which would give up "each route takes the lowest lane".
- **Does lane assignment have to be fast for routes in any order?** It's quadratic at worst (README.md has an example). A search that works from both ends at once would help with long chains, but would replace ordered.stet and its proof, and each route that's refused a lane would still cost a search.
- **Should a circle remember the nodes of its links?** It has only the links' numbers, and `describe` doesn't refuse another network. So after a link has been removed from the middle of the list, it can show a plausible circle through the wrong nodes. The alternative is to add the nodes to `Step`, which changes a public type.

## Rules that must always hold
1. If my routes are declared safe, no channels wait on each other in a circle, so my packets can't jam.
2. If I'm shown a circle, it's real, and the routes that are blamed for it are the ones that make it.
3. In a connected network of two-way links, the rebuilt routes get me from every node to every other, and so does the rebuilt table.
4. A rebuilt route never climbs after it has descended, and the rebuilt routes can't jam. The same goes for packets that follow the rebuilt table.
5. Assigning lanes never changes, drops or reorders my routes' paths.
6. I get either safe routes that fit in the lanes I have, or a failure.
7. If a call refuses my network, routes or table, the reason that it gives is true.

## Other rules
- Several links may join the same two nodes, and a link may lead from a node to itself. `route` takes the first link between two nodes.
- A route from a node to itself may be empty. It makes no waits, and needs no lane.
- `check` shows one circle, which is a shortest one through its first channel. There may be others, and shorter ones.
- `assign_lanes` ignores the lanes that routes came with, so it may run out on routes that were already safe.
- A route that takes a link twice can be safe if it changes lanes, but `assign_lanes` refuses it with `RepeatedLink`.
- A forwarding table may leave out pairs, but a packet that sets out by an entry has to arrive. A node's entry for itself gives an empty route.
- A link is two-way if the network has one in the opposite direction. Rebuilt routes use one-way links too, but the two-way links alone have to connect the network, and only they count toward a node's distance from the root.
- Where several nodes are cut off, `NotConnected` names the first that no link leads to, or else the first of them.
- A link from a node to itself neither climbs nor descends. It may only follow a climb, and only a descent may follow it. Rebuilt routes never take one.
- Of two nodes that are equally far from the root, the higher is the one that a breadth-first search finds first, trying links in their order.
- Rebuilt routes and tables make no attempt to spread the load.
