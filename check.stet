// Says whether routes can gridlock, and shows how.

part of gridlock

pub type Verdict = safe | circle(Circle)

// Each step's wanted channel is held in the next step, and the last step's is held in the first.
pub data Circle { steps: List<Step> }

// One wait of a circle, and the positions of all the routes that make it.
pub data Step { wait: Wait, routes: List<Size> }

// Looks for channels that wait on each other in a circle. If there are several, it shows one.
pub fn Network.check(self, routes: [Route]) -> Verdict fails BadRoute {
  claim never panics
  claim terminates
  claim succeeds == every route in routes { @has_path(route) }
  claim if succeeds { (result is :safe) == is_safe(routes) }
  claim if succeeds and result is :circle(circle) { circle.is_made_by(routes) }
  claim if fails BadRoute { route, flaw } {
    @is_first_broken(route, routes) and @has_flaw(routes[route], flaw)
  }

  @validate(routes)
  waits = wait_graph(routes)
  match order_channels(waits) {
    :ranked(ranks) => {
      proof ranked_routes_are_safe(routes, channel => ranks.get(channel) else 0)
      :safe
    }
    :cycle(cycle) => {
      channels = shorten(cycle, waits)
      :circle(explain(channels, routes))
    }
  }
}

// Writes a line for each step of a circle that this network's `check` found. Links are looked up by
// number, so another network may give the wrong nodes. If it lacks a link, the line says so.
pub fn Network.describe(self, circle: Circle) -> Text {
  claim never panics
  claim terminates

  circle.steps
    .map(step => {
      (held, wanted) = (@name(step.wait.held), @name(step.wait.wanted))
      noun = if step.routes.size == 1 { "route" } else { "routes" }
      "{held} waits on {wanted}: {noun} {step.routes.map(number => "{number}").join(", ")}"
    })
    .join("\n")
}

fn Network.name(self, channel: Channel) -> Text {
  ends = match @links.get(channel.link) {
    some(link) => "{link.from}->{link.to}"
    none => "an unknown link"
  }

  "{ends} (link {channel.link}, lane {channel.lane})"
}

fn explain(channels: [Channel], routes: [Route]) -> Circle {
  proved require is_circle(channels, routes)
  claim result.is_made_by(routes)

  waits = List.filled_by(channels.size, i => Wait {
    held: channels[i],
    wanted: channels[(i + 1) % channels.size],
  })

  prove every i, wait in waits { wait == wait_after(channels, i) }
  blamed = blame(routes, waits)
  Circle { steps: waits.map(wait => Step { wait, routes: blamed[wait] }) }
}

// The steps close up, and each names just the routes that make its wait, of which there are some.
pub spec fn Circle.is_made_by(self, routes: [Route]) -> Bool {
  @steps.size > 0
    and (every i in 1..@steps.size { @steps[i - 1].wait.wanted == @steps[i].wait.held })
    and @steps[@steps.size - 1].wait.wanted == @steps[0].wait.held
    and every step in @steps {
      step.routes.size > 0 and are_to_blame(step.routes, routes, step.wait)
    }
}
