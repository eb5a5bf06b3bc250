# Reviews

## 2027-01-09, at commit 6dc6e0e
One bug, which is about time. I found no wrong answer and no panic.

### What I tried
All of it was from a project that imports the package, built with `stet build`.
- 6,000 random networks of up to 12 nodes, with loops, doubled and one-way links, cut-off nodes, uneven lane counts, and shuffled or broken tables. I compared `check`, `describe`, `follow`, the three lane assignments, the lengths of `routes` and `forwarding_table` with a separate model of README.md and NOTES.md. All agreed, and README's way of curing a table with `assign_lanes` was always safe.
- Networks of no nodes and of one, the largest lane, and a circle of a million channels.
- All pairs of about 1,024 nodes on rings, meshes, tori, hypercubes, dragonflies, leaves and spines, and random, HyperX and complete networks, with several ways to break ties and several orders of entries.

README's own examples take about twice its times on the machine that I used, so allow for that below.

### Bug: assigning lanes takes minutes where nodes have many links
**Input.** A two-dimensional HyperX: s by s nodes, numbered x + s·y, each joined both ways to every other in its row and in its column. With s = 32, that's 1,024 switches with 62 ports in use.
- For `two_way`, each node in turn lists its pairs with the later nodes of its row, and then with those of its column.
- The table has every pair, in lane 0, by destination and then by node. Of the k links that lead one hop nearer, in order of number, an entry takes number (node + destination) mod k. No journey has more than two hops.
- Call `network.assign_table_lanes(table, :all(64))`.

**The right answer** is the table in two lanes, within seconds. README.md gives about half a second for tables of this size. It warns only of a very long chain of waits and of needing hundreds of lanes, and here the network is two hops across and needs two. A separate C program that follows README's rule gave the same lane for every entry, in the times in the last column.

**What it did.** The lanes were right, but it took:

| Network | `assign_table_lanes` | The same answer, in C |
|-|-|-|
| HyperX, s = 32 | 97 s | not run |
| The same, with the entries by node | 69 s | 6 s |
| HyperX, s = 40 (1,600 nodes), on a busier machine | 9 minutes | 23 s |
| A ring of 1,024 with 31 random chords from each node, taking the first shortest link | 91 s | 7 s |

The other two assignments are slow on such networks too, though I have no second program's time for them. With 15 chords from each node, `assign_table_lanes` took 25 s, `assign_hop_lanes` 27 s and `assign_lanes` 35 s. `assign_lanes` took 152 s, for 22 lanes, on a hypercube of 1,024 nodes whose ties are broken by destination mod k.

### For the owner to decide
README.md or NOTES.md allows each of these, but each could hurt a user.
1. **Sharing leaves most of a three-level fat tree's core idle.** With 8-port switches (32 edge, 32 middle and 16 core, numbered in that order, pod by pod), the 896 journeys between edge switches of different pods use just 4 of the 16 core switches. With an edge switch as the root, that's because both levels pick by the same destination mod 4, as the ticket asks. With a core switch as the root, they all use that one. Likewise, with 16 leaves and 4 spines and a spine as the root, it carries all 240 journeys, and nothing warns of it.
2. **A dense network's table misses the ticket's "second or so", and by more than README.md says.** For a complete network of 1,024 nodes, where README.md says 4 s, it took 11 s with the links listed node by node, and 24 to 27 s with links from `two_way`. A random network with 123,000 links took 2.6 s, where it says 0.7 s.
3. **Lanes can run out though there are enough.** On a one-way ring of three, whose link i leaves node i, take the two-hop routes from nodes 0, 1 and 2, and the counts `[2, 1, 1]`. `assign_hop_lanes` fails at route 2, but moving route 0's first hop to lane 1 is safe. `assign_lanes` even refuses safe routes: on a one-way ring of five, 1 to 0, 3 to 1, 3 to 2 and 0 to 4 are safe in lanes 1, 0, 0 and 1, but run out of two.
4. **`describe` shows a circle through the wrong nodes, with no warning,** if it's given another network that has links of those numbers.
5. **The slow cases that README.md names are real.** The two-hop routes round a ring of 100,000, with every other one first, took 35 s. So did 400,000 hops of long random walks on 16 nodes.
