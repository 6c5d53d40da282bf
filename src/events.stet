// The form in which a home's history is stored.
import server/store
import ./mesh { hub, Node, node_count, Ranks }
import ./network { Change, Lamp }
import ./node_sets { NodeSet }

// Orders the events of one second, and tells a repeat from a new event.
pub type Sequence = Int where it >= 0

pub data Event { seq: Sequence, change: Change }
pub data SeqInUse {}
pub data TooManyLamps {}

// The events of one second.
pub type Events { pub readonly list: List<Event> = [] }
  claim every i in 1..@list.size { @list[i - 1].seq < @list[i].seq }

pub Events is store.Row

pub fn Events.new() -> Events { Events {} }

// Returns false if the event is a repeat.
pub fn Events.add(edit self, event: Event) -> Bool {
  claim fails == (old @list).any(it => it.seq == event.seq and it != event)
  claim if succeeds { result == not (old @list).has(event) }
  claim every other: Event {
    @list.has(other) == ((old @list).has(other) or (succeeds and other == event))
  }

  at = @list.partition_point(it => it.seq < event.seq)
  if @list.get(at) is some(existing) and existing.seq == event.seq {
    if existing != event { fail SeqInUse {} }
    return false
  }

  @list.insert(at, event)
  true
}

pub fn Events.changes(self) -> List<Change> { @list.map(event => event.change) }

pub type NodeName = Text where 1 <= it.char_count() <= 64
pub const hub_name = "hub"

// The name of each node that a hub has ever mentioned. A node's number is its position, which
// stored events refer to, so names are only ever added.
pub type Roster { names: List<Text> = [hub_name] } where 1 <= names.size <= node_count

pub Roster is store.Row

pub fn Roster.new() -> Roster { Roster {} }

pub spec fn Roster.is_lamp(self, node: Node) -> Bool { 0 < node < @names.size }

pub spec fn Roster.has_lamp(self, node: Node, name: Str) -> Bool {
  @is_lamp(node) and @names[node] == name
}

pub fn Roster.name(self, node: Node) -> Str { @names[node] }

// In the order of their names.
pub fn Roster.lamps(self) -> List<Node> {
  claim every node: Node { result.has(node) == @is_lamp(node) }
  claim result.size == @names.size - 1

  numbered = List.filled_by(@names.size - 1, i => Node(i + 1))
  prove every node: Node {
    if @is_lamp(node) { numbered[node - 1] == node }
  }

  numbered.sorted_by(lamp => @name(lamp))
}

// The hub's rank is 0, and the lamps' start at 1.
pub fn Roster.ranks(self) -> Ranks {
  var ranks: Ranks = [0; node_count]
  for i, lamp in @lamps() { ranks[lamp] = Node(i + 1) }
  ranks
}

// `by_name` is `@lamps()`, which a reply only sorts once.
pub fn Roster.sorted_names(self, wanted: NodeSet, by_name: [Node]) -> List<Text> {
  proved require every node: Node { by_name.has(node) == @is_lamp(node) }
  claim names_just(result, self, lamp => wanted.has(lamp))

  by_name.filter(lamp => wanted.has(lamp)).map(lamp => Text(@name(lamp)))
}

pub fn Roster.find_or_add(edit self, name: Str) -> Node {
  // A name keeps its number, and never gets a second one.
  claim if succeeds { @names.get(result) is some(found) and found == name }
  claim @names
    == if fails or (old @names).any(it => it == name) {
      old @names
    } else {
      old @names + [Text(name)]
    }

  if @names.find_where(it => it == name) is some(node) { return Node(node) }
  if @names.size == node_count { fail TooManyLamps {} }
  @names.push(name)
  Node(@names.size - 1)
}

// Whether `names` has each of the roster's lamps that's wanted, and nothing else.
pub spec fn names_just(names: [Text], roster: Roster, is_wanted: fn(Node) -> Bool) -> Bool {
  (every name in names {
    any lamp: Node { roster.has_lamp(lamp, name) and is_wanted(lamp) }
  })
    and every lamp: Node {
      if roster.is_lamp(lamp) and is_wanted(lamp) {
        any name in names { roster.has_lamp(lamp, name) }
      }
    }
}
