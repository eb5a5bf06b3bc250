// The nodes, and the links between them.

part of gridlock

// A one-way link between two nodes.
pub data Link { from: Size, to: Size }

// Nodes are numbered from 0, and a link's number is its position in `links`.
pub type Network {
  pub readonly node_count: Size,
  pub readonly links: List<Link>,
  // The number of the first link that joins each pair of nodes.
  numbers: Map<Link, Size>,
}
  claim every link in @links { link.from < @node_count and link.to < @node_count }
  claim every link, number in @numbers { number < @links.size and @links[number] == link }
  claim every number, link in @links { @numbers.get(link) is some(first) and first <= number }

pub data UnknownNode { node: Size }

UnknownNode is Shown {
  fn text(self) -> Text { "the network has no node {@node}" }
}

// Several links may join the same two nodes.
pub fn Network.new(node_count: Size, take links: List<Link>) -> Network fails UnknownNode {
  claim succeeds == (old links).all(link => link.from < node_count and link.to < node_count)
  claim if succeeds {
    result.node_count == node_count and result.links == old links
  }

  claim if fails UnknownNode { node } {
    node >= node_count and any link in old links { link.from == node or link.to == node }
  }

  var numbers = Map<Link, Size>()
  for number, link in links {
    invariant every seen, first in numbers { first < number and links[first] == seen }

    if link.from >= node_count { fail UnknownNode { node: link.from } }
    if link.to >= node_count { fail UnknownNode { node: link.to } }
    if not numbers.has(link) { numbers[link] = number }
  }

  Network { node_count, links, numbers }
}

// Makes a link in each direction for each pair of nodes. Pair i gives links 2i and 2i + 1.
pub fn two_way(pairs: [(Size, Size)]) -> List<Link> {
  claim result.size == 2 * pairs.size
  claim every i, (a, b) in pairs {
    result[2 * i] == Link { from: a, to: b } and result[2 * i + 1] == Link { from: b, to: a }
  }

  var links = List<Link>()
  for (a, b) in pairs {
    links.push(Link { from: a, to: b })
    links.push(Link { from: b, to: a })
  }

  links
}

// Returns the number of the first link that leads from one node to the other.
pub fn Network.find_link(self, from: Size, to: Size) -> Size? {
  claim (result is not none) == @links.has(Link { from, to })
  claim if result is some(number) { @links.get(number) == Link { from, to } }
  claim if result is some(number) { @is_first_link(number) }

  @numbers.get(Link { from, to })
}

// No earlier link joins the same two nodes in the same direction.
pub spec fn Network.is_first_link(self, number: Size) -> Bool {
  number < @links.size and every earlier in 0..number { @links[earlier] != @links[number] }
}
