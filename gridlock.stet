// Checks routes for circular waiting among channels, and builds routes that have none.

pub module

part network, routes, tables, waits, safety, cycles, check, up_down, depth, rebuild, lanes

import ./acyclic { AcyclicGraph }
