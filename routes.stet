// Routes, and whether they fit a network.

part of gridlock

// One lane of one link. This is what a packet holds and waits for, and each has a queue of its own.
pub data Channel { link: Size, lane: Size = 0 }

// The channels that a packet takes, in order. A route from a node to itself needs none.
pub data Route { from: Size, to: Size, channels: List<Channel> }

pub data NoLink { from: Size, to: Size }

NoLink is Shown {
  fn text(self) -> Text { "no link leads from node {@from} to node {@to}" }
}

// Makes the route that visits these nodes in order, in one lane. Where several links join two of
// them, it takes the first.
pub fn Network.route(self, nodes: [Size], lane: Size = 0) -> Route fails UnknownNode | NoLink {
  require not nodes.is_empty()
  claim never panics
  claim terminates
  claim succeeds
    == ((every node in nodes { node < @node_count })
      and every i in 1..nodes.size { @links.has(Link { from: nodes[i - 1], to: nodes[i] }) })

  claim if succeeds { @has_path(result) and result.channels.size == nodes.size - 1 }
  claim if succeeds {
    every i, node in nodes { @node_after(result, i) == node }
  }

  claim if succeeds {
    every channel in result.channels { channel.lane == lane and @is_first_link(channel.link) }
  }

  claim if fails UnknownNode { node } { nodes.has(node) and node >= @node_count }
  claim if fails NoLink { from, to } {
    not @links.has(Link { from, to })
      and any i in 1..nodes.size { nodes[i - 1] == from and nodes[i] == to }
  }

  if nodes.first_where(node => node >= @node_count) is some(node) { fail UnknownNode { node } }
  var channels = List<Channel>()
  for i in 1..nodes.size {
    (from, to) = (nodes[i - 1], nodes[i])
    link = @find_link(from, to) else fail NoLink { from, to }
    channels.push(Channel { link, lane })
  }

  Route { from: nodes[0], to: nodes[nodes.size - 1], channels }
}

// `route` is a position in the list of routes.
pub data BadRoute { route: Size, flaw: Flaw }

// In `gap`, the number is the position of a channel that doesn't start where the packet is.
pub type Flaw = unknown_node(Size) | unknown_link(Size) | gap(Size) | ends_at(Size)

BadRoute is Shown {
  fn text(self) -> Text {
    match @flaw {
      :unknown_node(node) => "route {@route} starts at node {node}, which doesn't exist"
      :unknown_link(link) => "route {@route} uses link {link}, which doesn't exist"
      :gap(hop) => "hop {hop} of route {@route} doesn't start where the packet is"
      :ends_at(node) => "route {@route} ends at node {node}, which isn't its destination"
    }
  }
}

// Fails at the first route that doesn't lead from its source to its destination along the links.
pub fn Network.validate(self, routes: [Route]) fails BadRoute {
  claim succeeds == every route in routes { @has_path(route) }
  claim if fails BadRoute { route, flaw } {
    @is_first_broken(route, routes) and @has_flaw(routes[route], flaw)
  }

  for number, route in routes {
    if @find_flaw(route) is some(flaw) { fail BadRoute { route: number, flaw } }
  }
}

fn Network.find_flaw(self, route: Route) -> Flaw? {
  claim (result is none) == @has_path(route)
  claim if result is some(flaw) { @has_flaw(route, flaw) }

  if route.from >= @node_count { return :unknown_node(route.from) }
  var node = route.from
  for hop, channel in route.channels {
    link = @links.get(channel.link) else return :unknown_link(channel.link)
    if link.from != node { return :gap(hop) }
    node = link.to
  }

  if node == route.to { none } else { :ends_at(node) }
}

// The route leads from its source to its destination, and each link starts where the last ended.
pub spec fn Network.has_path(self, route: Route) -> Bool {
  route.from < @node_count
    and (every channel in route.channels { channel.link < @links.size })
    and (every hop, channel in route.channels {
      @links[channel.link].from == @node_after(route, hop)
    })
    and @node_after(route, route.channels.size) == route.to
}

// The route at this position has no path, and all those before it have.
pub spec fn Network.is_first_broken(self, number: Size, routes: [Route]) -> Bool {
  number < routes.size
    and not @has_path(routes[number])
    and every earlier in 0..number { @has_path(routes[earlier]) }
}

// What the flaw's message says is true of the route.
pub spec fn Network.has_flaw(self, route: Route, flaw: Flaw) -> Bool {
  match flaw {
    :unknown_node(node) => node == route.from and node >= @node_count
    :unknown_link(link) => link >= @links.size
      and any channel in route.channels { channel.link == link }
    :gap(hop) => hop < route.channels.size
      and (every i in 0..=hop { route.channels[i].link < @links.size })
      and @links[route.channels[hop].link].from != @node_after(route, hop)
    :ends_at(node) => (every channel in route.channels { channel.link < @links.size })
      and @node_after(route, route.channels.size) == node
      and node != route.to
  }
}

// Where a packet is once it has made this many hops.
pub spec fn Network.node_after(self, route: Route, hops: Int) -> Int {
  require 0 <= hops <= route.channels.size
  require hops == 0 or route.channels[hops - 1].link < @links.size

  if hops == 0 { route.from } else { @links[route.channels[hops - 1].link].to }
}
