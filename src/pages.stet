// Picks one page of outages as they're found, so that a long period needs no room for the rest.
import ./causes { find_culprit }
import ./mesh { Node, Ranks }
import ./node_sets { NodeSet }
import ./runs { Outage }
import ./traces { Stretch }

pub type PageSize = Int where 1 <= it <= 500

// An outage's first second and its first lamp by name, which no other outage has both of.
pub data Cursor { from: Int, lamp: Node }

// Which outages a page is to have.
pub data Selection {
  lamps: NodeSet,
  culprit: Node?,
  min_seconds: Int,
  cursor: Cursor?,
  limit: PageSize,
}

pub data Page { outages: List<Outage>, next: Cursor? }

pub spec fn Page.has(self, stretch: Stretch) -> Bool {
  any outage in @outages { outage.has(stretch) }
}

// Whether it asks for a first page, with outages of any length and any culprit.
pub spec fn Selection.skips_none(self) -> Bool {
  @cursor is none and @min_seconds <= 1 and @culprit is none
}

data Entry { cursor: Cursor, outage: Outage }

pub type Picker {
  pub readonly selection: Selection,
  ranks: Ranks,

  // The page so far, and one more outage to show that there's a next page. The last is on top.
  kept: Heap<Entry> = Heap(),
}

pub spec fn Picker.has(self, stretch: Stretch) -> Bool {
  any entry in @kept.items() { entry.outage.has(stretch) }
}

// Whether all of the outages so far belong on the page.
pub spec fn Picker.is_whole(self) -> Bool {
  @selection.skips_none() and @kept.size <= @selection.limit
}

pub fn Picker.new(selection: Selection, ranks: Ranks) -> Picker {
  claim result.selection == selection and every stretch: Stretch { not result.has(stretch) }

  Picker { selection, ranks }
}

// The latest outage comes first, and ties go by name.
fn comes_after(a: Cursor, b: Cursor, ranks: Ranks) -> Bool {
  a.from < b.from or (a.from == b.from and ranks[a.lamp] > ranks[b.lamp])
}

// Whether an outage that began at `from` could still get on the page.
pub fn Picker.may_keep(self, from: Int) -> Bool {
  claim if @is_whole() { result }

  if @selection.cursor is some(cursor) and from > cursor.from { return false }
  not (@kept.size > @selection.limit and @kept.peek() is some(last) and from < last.cursor.from)
}

pub fn Picker.offer(edit self, take outage: Outage) {
  claim @selection == old @selection and ((old self).is_whole() or not @is_whole())
  claim every stretch: Stretch {
    is_offered = (old self).has(stretch) or (old outage).has(stretch)
    if @has(stretch) {
      is_offered
    } else {
      not (is_offered and @is_whole() and stretch.start.from < stretch.to)
    }
  }

  lamp = outage.lamps.list().min_by(it => @ranks[it]) else panic("an outage has a lamp")
  cursor = Cursor { from: outage.course.from, lamp }
  if outage.course.to - outage.course.from < @selection.min_seconds { return }
  if @selection.cursor is some(shown) and not comes_after(cursor, shown, @ranks) { return }
  if @selection.culprit is some(wanted) and find_culprit(outage.course.causes, @ranks) != wanted {
    return
  }

  @kept.push(Entry { cursor, outage }, (a, b) => comes_after(a.cursor, b.cursor, @ranks))
  if @kept.size > @selection.limit + 1 { _ = @pop_last() }
}

pub fn Picker.finish(take self) -> Page {
  claim every stretch: Stretch {
    if result.has(stretch) { (old self).has(stretch) }
  }

  claim if result.next is none and (old @selection).skips_none() {
    (old self).is_whole()
      and every stretch: Stretch { result.has(stretch) == (old self).has(stretch) }
  }

  has_more = @kept.size > @selection.limit
  if has_more { _ = @pop_last() }
  next = if has_more { @kept.peek()?.cursor } else { none }
  var outages = List<Outage>()
  while @pop_last() is some(entry) {
    invariant every stretch: Stretch {
      is_kept = @has(stretch) or any outage in outages { outage.has(stretch) }
      if is_kept { (old self).has(stretch) } else { has_more or not (old self).has(stretch) }
    }

    outages.push(entry.outage)
  }

  outages.reverse()
  Page { outages, next }
}

fn Picker.pop_last(edit self) -> Entry? {
  claim @kept.size == max(old @kept.size - 1, 0) and (result is none) == (old @kept.size == 0)
  claim every stretch: Stretch {
    (old self).has(stretch)
      == (@has(stretch) or (result is some(entry) and entry.outage.has(stretch)))
  }

  @kept.pop((a, b) => comes_after(a.cursor, b.cursor, @ranks))
}
