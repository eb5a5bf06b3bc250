# Notes

## Open questions
- **May lane assignment change a route's lane partway?** The spec assigns "routes to separate lanes", so each route gets one lane from end to end. Routes that the user supplies may change lanes at any node, and are checked as given.
- **Does "runs out of lanes" mean that no assignment exists?** No. Finding the fewest lanes is NP-hard, so it means that this package's greedy search found no lane for some route.

## Rules that must always hold
1. If my routes are declared safe, no channels wait on each other in a circle, so my packets can't jam.
2. If I'm shown a circle, it's real, and the routes that are blamed for it are the ones that make it.
3. In a connected network of two-way links, the rebuilt routes get me from every node to every other.
4. A rebuilt route never climbs after it has descended, and the rebuilt routes can't jam.
5. Assigning lanes never changes, drops or reorders my routes' paths.
6. I get either safe routes that fit in the lanes I have, or a failure.
