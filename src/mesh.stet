// A lighting network at one moment, and which of its nodes can pass messages to each other.
import ./node_sets { NodeSet }

// The hub is node 0, and a home's lamps are numbered from 1.
pub type Node = u8

pub const hub: Node = 0
pub const node_count = 256

// Each node's position in a reply's order, which has the hub first and then the lamps by name.
pub type Ranks = [Node; node_count]

pub fn per_node<T: Plain + Equal>(value_of: pure fn(Node) -> T) -> [T; node_count] {
  claim every node: Node { result[node] == value_of(node) }

  var values = [value_of(hub); node_count]
  for node in 1..node_count { values[node] = value_of(Node(node)) }
  values
}

// A lamp is absent until the hub first describes it, and again once it has been removed.
pub type Power = absent | on | off

// Two nodes that hear each other.
pub data Link { low: Node, high: Node } where low < high

// A lamp that's off keeps its last known links here, though they carry nothing.
pub data Mesh { power: [Power; node_count], links: List<Link> }

pub fn Link.between(a: Node, b: Node) -> Link {
  require a != b

  Link { low: min(a, b), high: max(a, b) }
}

pub spec fn Link.has_end(self, node: Node) -> Bool { @low == node or @high == node }

pub fn Mesh.blank() -> Mesh { Mesh { power: [:absent; node_count], links: [] } }

// Nothing is known of any lamp.
pub spec fn Mesh.is_blank(self) -> Bool {
  @links.is_empty() and every node: Node { @power[node] is :absent }
}

pub fn Mesh.is_on(self, node: Node) -> Bool { node == hub or @power[node] is :on }

pub fn Mesh.carries(self, link: Link) -> Bool { @is_on(link.low) and @is_on(link.high) }

// The claims' own definition of a working link, so that a slip in `carries` can't change both.
spec fn Mesh.is_working(self, link: Link) -> Bool {
  (link.low == 0 or @power[link.low] is :on) and @power[link.high] is :on
}

// Whether a working link joins these two directly.
pub spec fn Mesh.joins(self, a: Node, b: Node) -> Bool {
  any link in @links {
    @is_working(link) and ((link.low == a and link.high == b) or (link.low == b and link.high == a))
  }
}

// The mesh as it would be if `lamp` were switched on or off. It keeps its last known links.
pub spec fn Mesh.switched(self, lamp: Node, to: Power) -> Mesh {
  Mesh { ..self, power: per_node(node => if node == lamp { to } else { @power[node] }) }
}

// The same if those of `lamps` that are off were switched on together.
pub spec fn Mesh.switched_on(self, lamps: NodeSet) -> Mesh {
  Mesh {
    ..self,
    power: per_node(node => if @power[node] is :off and lamps.has(node) {
      :on
    } else {
      @power[node]
    }),
  }
}

pub fn Mesh.all_on(self) -> Mesh {
  Mesh { ..self, power: per_node(node => if @power[node] is :absent { :absent } else { :on }) }
}

// Whether `side` splits the nodes into two groups with no working link between them.
pub spec fn Mesh.is_split(self, side: [Bool; node_count]) -> Bool {
  every link in @links {
    if @is_working(link) { side[link.low] == side[link.high] }
  }
}

// A chain of working links joins two nodes exactly when no split separates them.
pub spec fn Mesh.connects(self, a: Node, b: Node) -> Bool {
  every side: [Bool; node_count] {
    if @is_split(side) { side[a] == side[b] }
  }
}

// Gives each node the number of its island, which it shares with just the nodes that it can reach.
pub fn Mesh.islands(self) -> [Node; node_count] {
  claim every a: Node, b: Node { (result[a] == result[b]) == @connects(a, b) }

  var island: [Node; node_count] = per_node(node => node)
  for done, link in @links {
    invariant every a: Node, b: Node {
      if island[a] == island[b] { @connects(a, b) }
    }

    invariant every seen in @links[..done] {
      if @carries(seen) { island[seen.low] == island[seen.high] }
    }

    (kept, merged) = (island[link.low], island[link.high])
    if kept != merged and @carries(link) {
      island = per_node(node => if island[node] == merged { kept } else { island[node] })
    }
  }

  // Each island is one side of a split.
  prove every a: Node, b: Node {
    if @connects(a, b) { island[a] == island[b] }
  } by {
    spec side = per_node(node => island[node] == island[a])
    prove @is_split(side)
  }

  island
}
