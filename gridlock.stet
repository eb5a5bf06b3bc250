// Checks routes for circular waiting among channels, and builds routes that have none.

pub module

part network
part routes
part tables
part waits
part safety
part cycles
part check
part up_down
part depth
part rebuild
part forwarding
part sharing
part lanes
part lane_counts
part channel_graph
part hop_lanes
part table_lanes
part proofs/sharing
part proofs/lanes
part proofs/channel_graph
part proofs/hop_lanes
part proofs/hop_laws
part proofs/table_routes
part proofs/table_lanes

import ./acyclic { AcyclicGraph, are_names, ranks_rise }
import ./edges { Edge, edges_of, has_cycle, is_cycle_of, simple_path_has_no_cycle }
