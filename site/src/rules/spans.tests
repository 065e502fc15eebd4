type Few = Int where 0 <= it <= 6

fn span(first: Few, count: Few) -> Span { Span { food: 1, source: :home(1), first, count } }

test "a piece is among some spans just when each of its packages is" (
  whole: (Few, Few),
  others: [(Few, Few); 2],
) {
  spans = others.map(((first, count)) => span(first, count))
  var next = Int(whole.0)
  for piece in span(whole.0, whole.1).cut_by(spans) {
    expect piece.first == next
    next = piece.end()
    for number in piece.first..piece.end() {
      expect piece.is_among(spans)
        == others.any(((first, count)) => first <= number < first + count)
    }
  }

  expect next == whole.0 + whole.1
}
