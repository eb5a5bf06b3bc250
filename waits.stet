// The graph of which channel waits on which.

part of gridlock

// A packet can be holding one channel while it waits for the other.
pub data Wait { held: Channel, wanted: Channel }

// Returns the graph's edges, in the order that the routes first make them.
pub fn wait_graph(routes: [Route]) -> Set<Wait> {
  claim is_wait_graph(result, routes)

  var waits = Set<Wait>()
  for route in routes {
    spec before = waits
    for hop in 1..route.channels.size {
      invariant every wait in before { waits.has(wait) }
      invariant every i in 1..hop { waits.has(route.wait_at(i)) }
      invariant every wait in waits { before.has(wait) or makes(route, wait) }

      waits.add(route.wait_at(hop))
    }
  }

  waits
}

// Returns, for each of these waits, the positions of all the routes that make it, in order.
pub fn blame(routes: [Route], waits: [Wait]) -> Map<Wait, List<Size>> {
  claim every wait in waits {
    result.get(wait) is some(blamed) and are_to_blame(blamed, routes, wait)
  }

  var blamed = Map<Wait, List<Size>>()
  for wait in waits { blamed[wait] = [] }
  for number, route in routes {
    invariant every wait, numbers in blamed { are_to_blame(numbers, routes[..number], wait) }

    spec before = blamed
    for hop in 1..route.channels.size {
      invariant every wait, numbers in blamed {
        before.get(wait) is some(earlier)
          and numbers
            == if any i in 1..hop { route.wait_at(i) == wait } {
              earlier + [number]
            } else {
              earlier
            }
      }

      edit numbers = blamed.get(route.wait_at(hop)) else continue
      if numbers.last() != number { numbers.push(number) }
    }
  }

  blamed
}

// What a packet waits for before it makes this hop. Before its first, it holds nothing.
fn Route.wait_at(self, hop: Int) -> Wait {
  require 1 <= hop < @channels.size

  Wait { held: @channels[hop - 1], wanted: @channels[hop] }
}

// The route takes the wanted channel straight after the held one.
pub spec fn makes(route: Route, wait: Wait) -> Bool {
  any i in 1..route.channels.size {
    route.channels[i - 1] == wait.held and route.channels[i] == wait.wanted
  }
}

// The graph has every wait that the routes make, and no others.
pub spec fn is_wait_graph(waits: Set<Wait>, routes: [Route]) -> Bool {
  (every wait in waits {
    any route in routes { makes(route, wait) }
  })
    and every route in routes {
      every i in 1..route.channels.size {
        waits.has(Wait { held: route.channels[i - 1], wanted: route.channels[i] })
      }
    }
}

// The numbers are those of all the routes that make the wait and of no others, each once.
pub spec fn are_to_blame(numbers: [Size], routes: [Route], wait: Wait) -> Bool {
  (every number in numbers { number < routes.size and makes(routes[number], wait) })
    and (every number, route in routes {
      if makes(route, wait) { numbers.has(number) }
    })
    and every i in 1..numbers.size { numbers[i - 1] < numbers[i] }
}
