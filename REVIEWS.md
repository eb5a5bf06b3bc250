# Reviews

## 2027-01-09, at commit 6dc6e0e
One bug, which is about time. I found no wrong answer and no panic.

### What I tried
All of it was from a project that imports the package, built with `stet build`.
- 6,000 random networks of up to 12 nodes, with loops, doubled and one-way links, cut-off nodes, uneven lane counts, and shuffled or broken tables. I compared `check`, `describe`, `follow`, the three lane assignments, the lengths of `routes` and `forwarding_table` with a separate model of README.md and NOTES.md. All agreed, and README's way of curing a table with `assign_lanes` was always safe.
- Networks of no nodes and of one, the largest lane, and a circle of a million channels.
- All pairs of about 1,024 nodes on rings, meshes, tori, hypercubes, dragonflies, leaves and spines, and random, HyperX and complete networks, with several ways to break ties and several orders of entries.

README's own examples take about twice its times on the machine that I used, so allow for that below.

### Bug: assigning lanes takes minutes where nodes have many links
**Input.** A two-dimensional HyperX: s by s nodes, numbered x + s·y, each joined both ways to every other in its row and in its column. With s = 32, that's 1,024 switches with 62 ports in use.
- For `two_way`, each node in turn lists its pairs with the later nodes of its row, and then with those of its column.
- The table has every pair, in lane 0, by destination and then by node. Of the k links that lead one hop nearer, in order of number, an entry takes number (node + destination) mod k. No journey has more than two hops.
- Call `network.assign_table_lanes(table, :all(64))`.

**The right answer** is the table in two lanes, within seconds. README.md gives about half a second for tables of this size. It warns only of a very long chain of waits and of needing hundreds of lanes, and here the network is two hops across and needs two. A separate C program that follows README's rule gave the same lane for every entry, in the times in the last column.

**What it did.** The lanes were right, but it took:

| Network | `assign_table_lanes` | The same answer, in C |
|-|-|-|
| HyperX, s = 32 | 97 s | not run |
| The same, with the entries by node | 69 s | 6 s |
| HyperX, s = 40 (1,600 nodes), on a busier machine | 9 minutes | 23 s |
| A ring of 1,024 with 31 random chords from each node, taking the first shortest link | 91 s | 7 s |

The other two assignments are slow on such networks too, though I have no second program's time for them. With 15 chords from each node, `assign_table_lanes` took 25 s, `assign_hop_lanes` 27 s and `assign_lanes` 35 s. `assign_lanes` took 152 s, for 22 lanes, on a hypercube of 1,024 nodes whose ties are broken by destination mod k.

### For the owner to decide
README.md or NOTES.md allows each of these, but each could hurt a user.
1. **Sharing leaves most of a three-level fat tree's core idle.** With 8-port switches (32 edge, 32 middle and 16 core, numbered in that order, pod by pod), the 896 journeys between edge switches of different pods use just 4 of the 16 core switches. With an edge switch as the root, that's because both levels pick by the same destination mod 4, as the ticket asks. With a core switch as the root, they all use that one. Likewise, with 16 leaves and 4 spines and a spine as the root, it carries all 240 journeys, and nothing warns of it.
2. **A dense network's table misses the ticket's "second or so", and by more than README.md says.** For a complete network of 1,024 nodes, where README.md says 4 s, it took 11 s with the links listed node by node, and 24 to 27 s with links from `two_way`. A random network with 123,000 links took 2.6 s, where it says 0.7 s.
3. **Lanes can run out though there are enough.** On a one-way ring of three, whose link i leaves node i, take the two-hop routes from nodes 0, 1 and 2, and the counts `[2, 1, 1]`. `assign_hop_lanes` fails at route 2, but moving route 0's first hop to lane 1 is safe. `assign_lanes` even refuses safe routes: on a one-way ring of five, 1 to 0, 3 to 1, 3 to 2 and 0 to 4 are safe in lanes 1, 0, 0 and 1, but run out of two.
4. **`describe` shows a circle through the wrong nodes, with no warning,** if it's given another network that has links of those numbers.
5. **The slow cases that README.md names are real.** The two-hop routes round a ring of 100,000, with every other one first, took 35 s. So did 400,000 hops of long random walks on 16 nodes.

## 2027-01-09, a second review, at commit 922a834
Two bugs, one about time and one about memory. I found no wrong answer and no panic. The code is the same as in the review above, so its bug still stands.

### What I tried
All of it was from projects that import the package, built with `stet build`. Other jobs ran during some of the timings, and a repeat differed by up to a third.
- 3,000 random networks of up to 61 nodes, with shuffled numbers, loops, and doubled and one-way links, against the package as it was before sharing (50ee119). The rebuilt routes, the order of the table's entries and every journey's length were the same.
- On those networks, a circle planted among safe routes, assigning lanes twice, and curing tables that have detours, removed entries and broken entries for a node itself. All were right.
- Large networks with few links a node, routes that need hundreds of lanes, a star of a million nodes, and a hub with a ring, measuring memory as well as time.
- `stet prove deps` and `stet release` of README's example, one `UpDown` used by several tasks, and the text of six failures. All were fine.

### Bug 1: assigning lanes takes ten minutes for 7,500 carts on a plain grid
**Input.** A grid of s by s nodes, each joined both ways to its four neighbors, or fewer at the edge. Each route joins two random nodes by a shortest path, in lane 0, with its steps across and its steps up or down shuffled together. With s = 200, 7,500 routes have a million hops in all. Call `network.assign_hop_lanes(routes, :all(100_000))`.

**The right answer** is the routes in 14 lanes, within seconds. README.md says to try this call first, and gives 0.7 s for a torus whose routes have 16 times as many hops. It warns of nodes with dozens of links, of hundreds of lanes, and of very long chains of waits. Here a node has four links at most, and no route has 400 hops, so a user wouldn't expect it. A separate C program that follows README's rules gave lanes with the same checksum, in the times in the last column.

**What it did.** The lanes were right, but it took:

| Routes | Call | Lanes | Time | In C |
|-|-|-|-|-|
| s = 200, 7,500 routes | `assign_hop_lanes` | 14 | 572 to 610 s | 5 s |
| The same | `assign_lanes` | 17 | 134 s | 8 s |
| The same, but each step goes the way that has further left, or across if they tie | `assign_hop_lanes` | 9 | 362 s | 4 s |
| s = 100, 10,000 routes | `assign_hop_lanes` | 13 | 58 to 77 s | 2 s |
| s = 100, a table for 100 random destinations, each entry taking a random shortest link | `assign_table_lanes` | 11 | 86 s | not run |

With s = 200 and routes that turn only once, `assign_hop_lanes` took 4 s. This may be the same fault as the first review's, but a fix has to be tried on both inputs.

### Bug 2: `assign_lanes` takes 5 GB for 2,000 routes
**Input.** A hub is joined both ways to each of 200 stations. Each cart comes in to the hub along 50 one-way links of its own. It then visits 30 different stations, picked at random and in a random order, and returns to the hub after each. So a route has 110 hops. Call `network.assign_lanes(routes, 100_000)`.

**The right answer** takes memory in proportion to the links and the routes, as README.md says under "What's only tested". For 2,000 carts, the allowance in tests/memory.tests comes to 108 MB. README.md warns that hundreds of lanes are slow, but not that they take memory.

**What it did.** It gave an answer, but each doubling of the input took 3.4 times the memory. These are the peaks for the whole process:

| Carts | Hops | Lanes | `assign_lanes` | `check`, on the same input |
|-|-|-|-|-|
| 500 | 55,000 | 187 | 0.4 GB | 10 MB |
| 1,000 | 110,000 | 353 | 1.5 GB | 18 MB |
| 2,000 | 220,000 | 666 | 5.2 GB | 40 MB |

Only a caller who allows hundreds of lanes meets it, as one would to learn how many are needed. `assign_hop_lanes` took 58 MB for the 2,000 carts.

### For the owner to decide
**A journey through the rebuilt table can be hundreds of times as long as the rebuilt route.** Join node 0 both ways to each of nodes 1 to 1,023, in order, then join those in a ring, and take node 0 as the root. No route from `routes()` has more than 2 hops. Packets that follow `forwarding_table()` take 171 on average and up to 1,021, and `follow` needs 4 GB for them. README.md allows this, since a node that can get there by only descending does so, but doesn't say how much it can cost. On grids, tori and a random network, the table's journeys were within 0.1% of the routes' in total.
