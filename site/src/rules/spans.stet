// How a plan names particular packages, so that a choice stays with them as the plan changes.
import time

// Why packages were ticked off a list. Ticking a reminder to thaw some that are still on their list
// shows that they were bought, so that ticks them off too, for the dinner on its date.
pub type Purpose = fresh | to_freeze | thawed_for(time.Date)

// A line under At home, or a line of a trip's list.
pub type Source = home(stock: Int) | trip(date: time.Date, purpose: Purpose)

// A line's packages are numbered in the order that they're opened. A list's ticked ones come first,
// so a package keeps its number when it's ticked off.
pub data Span { food: Int, source: Source, first: Size, count: Size }

pub fn Span.end(self) -> Int { Int(@first) + @count }

fn Span.shares_a_line_with(self, other: Span) -> Bool {
  @food == other.food and @source == other.source
}

// What's left of several packages that were opened together is in the last of them.
pub fn Span.is_among(self, spans: [Span]) -> Bool {
  spans.any(span => span.shares_a_line_with(self) and span.first < @end() <= span.end())
}

// Cuts it up, so that each piece is either all inside or all outside each of these.
pub fn Span.cut_by(self, spans: [Span]) -> List<Span> {
  claim result.sum(piece => piece.count) == @count

  edges = spans
    .filter(span => span.shares_a_line_with(self))
    .flat_map(span => [Int(span.first), span.end()])
  var pieces = List<Span>(), first = @first
  for edge in edges.sorted() {
    invariant @first <= first <= @end() and pieces.sum(piece => piece.count) == first - @first

    if not first < edge < @end() { continue }
    pieces.push(Span { ..self, first, count: edge - first })
    first = edge
  }

  pieces.push(Span { ..self, first, count: @end() - first })
  pieces
}

// Its packages that are among `moved`, as they're named once those are a line under At home.
pub fn Span.moved_home(self, moved: Span, stock: Int) -> Span? {
  (first, end) = (max(@first, moved.first), min(@end(), moved.end()))
  if not @shares_a_line_with(moved) or end <= first { return none }
  Span { food: @food, source: :home(stock), first: first - moved.first, count: end - first }
}
