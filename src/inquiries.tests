fn wants_for(count: Size) -> List<Want> {
  List.filled_by(count, job => Want { copy_key: (job, 0, 0), name: names[job] })
}

const names: List<Text> = List.filled_by(150, i => "file-{i}")

// Notes an empty READY for each copy, and returns those for which it counts.
fn Inquiries.hear_empty(edit self, copy_keys: [CopyKey]) -> List<CopyKey> {
  confirmed = @confirmed_among(copy_keys)
  @doubt(copy_keys)
  confirmed.keys()
}

test "a second WANT that's still waiting behind others doesn't let a READY count" {
  var inquiries = Inquiries()
  ends: List<CopyKey> = [(0, 0, 0), (149, 0, 0)]
  expect inquiries.hear_empty(ends) == [] and inquiries.hear_empty(ends) == []
  inquiries.ask_for(wants_for(150))
  expect inquiries.hear_empty(ends) == []
  expect inquiries.take_wants() == names[..100] and inquiries.hear_empty(ends) == ends[..1]
  expect inquiries.take_wants() == names[100..] and inquiries.hear_empty(ends) == ends
}

test "copies that are no longer wanted are forgotten, and the rest aren't asked for again" {
  var inquiries = Inquiries()
  inquiries.ask_for(wants_for(100))
  _ = inquiries.take_wants()
  inquiries.ask_for(wants_for(2))
  expect inquiries.copies.size() == 2 and not inquiries.has_unsent_wants()
}
