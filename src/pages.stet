// Picks one page of outages as they're found, so that a long period needs no room for the rest.
import ./mesh { Node, Ranks }
import ./node_sets { NodeSet }
import ./runs { Outage }

pub type PageSize = Int where 1 <= it <= 500

// An outage's first second and its first lamp by name, which no other outage has both of.
pub data Cursor { from: Int, lamp: Node }

pub data Query { lamps: NodeSet, min_seconds: Int, cursor: Cursor?, limit: PageSize }

pub data Page { outages: List<Outage>, next: Cursor? }

data Entry { cursor: Cursor, outage: Outage }

pub type Picker {
  pub readonly query: Query,
  ranks: Ranks,

  // The page so far, and one more outage to show that there's a next page. The last is on top.
  kept: Heap<Entry> = Heap(),
}

pub fn Picker.new(query: Query, ranks: Ranks) -> Picker { Picker { query, ranks } }

// The latest outage comes first, and ties go by name.
fn comes_after(a: Cursor, b: Cursor, ranks: Ranks) -> Bool {
  a.from < b.from or (a.from == b.from and ranks[a.lamp] > ranks[b.lamp])
}

// Whether an outage that began at `from` could still get on the page.
pub fn Picker.may_keep(self, from: Int) -> Bool {
  if @query.cursor is some(cursor) and from > cursor.from { return false }
  not (@kept.size > @query.limit and @kept.peek() is some(last) and from < last.cursor.from)
}

pub fn Picker.offer(edit self, take outage: Outage) {
  lamp = outage.lamps.list().min_by(it => @ranks[it]) else panic("an outage has a lamp")
  cursor = Cursor { from: outage.course.from, lamp }
  if outage.course.to - outage.course.from < @query.min_seconds { return }
  if @query.cursor is some(shown) and not comes_after(cursor, shown, @ranks) { return }

  @kept.push(Entry { cursor, outage }, (a, b) => comes_after(a.cursor, b.cursor, @ranks))
  if @kept.size > @query.limit + 1 { _ = @pop_last() }
}

pub fn Picker.finish(take self) -> Page {
  has_more = @kept.size > @query.limit
  if has_more { _ = @pop_last() }
  next = if has_more { @kept.peek()?.cursor } else { none }
  var outages = List<Outage>()
  while @pop_last() is some(entry) { outages.push(entry.outage) }
  outages.reverse()
  Page { outages, next }
}

fn Picker.pop_last(edit self) -> Entry? {
  @kept.pop((a, b) => comes_after(a.cursor, b.cursor, @ranks))
}
