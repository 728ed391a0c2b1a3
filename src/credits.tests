import ./inquiries { Want }

fn credit(offset: FileSize, size: FileSize) -> Credit {
  Credit { interval: 1, copy_key: (1, 0, 0), name: "a", offset, size }
}

test "a warehouse has room only while it's connected and keeping up" {
  var ledger = Ledger()
  expect ledger.room(0, 100) == 0

  session = ledger.connect(0)
  for (size, room_after) in [(100, 100), (100, 100), (100, 100), (70, 30), (30, 0)] {
    ledger.issue([[credit(0, size)]])
    expect ledger.room(0, 100) == 0
    expect ledger.take_outgoing(session)?.credits.size == 1
    expect ledger.room(0, 100) == room_after
  }

  ledger.forget_answered(session, 3)
  expect ledger.room(0, 100) == 100 and ledger.next_owed(session, 0)?.size == 70
}

test "a grant is split into credits that cover it exactly" {
  var ledger = Ledger()
  session = ledger.connect(0)
  ledger.issue([credit(7, 2 * max_credit_size + 1).split()])
  expect ledger.take_outgoing(session)?.credits == [
    credit(7, max_credit_size),
    credit(7 + max_credit_size, max_credit_size),
    credit(7 + 2 * max_credit_size, 1),
  ]
}

test "a session that has been replaced can't touch the new one" {
  var ledger = Ledger()
  first = ledger.connect(0)
  ledger.issue([[credit(0, 5)]])
  _ = ledger.take_outgoing(first)

  second = ledger.connect(0)
  ledger.issue([[credit(0, 9)]])
  expect ledger.take_outgoing(first) is none
  _ = ledger.take_outgoing(second)
  ledger.forget_answered(first, 1)
  ledger.disconnect(first)
  expect ledger.next_owed(first, 0) is none and ledger.next_owed(second, 0) == credit(0, 9)
}

test "credit that was never sent still starts a trial, which only its own warehouse's answer ends" {
  var ledger = Ledger()
  (first, other) = (ledger.connect(0), ledger.connect(1))
  ledger.issue([[credit(0, 5)], [credit(0, 5)]])
  second = ledger.connect(0)
  expect ledger.room(0, 100) == 1

  for session in [first, other] {
    _ = ledger.take_outgoing(session)
    ledger.note_answer(session)
    ledger.forget_answered(session, 1)
  }

  ledger.disconnect(second)
  _ = ledger.connect(0)
  expect ledger.room(0, 100) == 1 and ledger.room(1, 100) == 100
}

test "a warehouse that isn't reading is asked later for what's still wanted, each name once" {
  var ledger = Ledger()
  session = ledger.connect(0)
  first = Want { copy_key: (1, 0, 0), name: "a" }
  later = [first, Want { copy_key: (3, 0, 0), name: "c" }, Want { copy_key: (4, 0, 0), name: "c" }]
  ledger.ask_for(0, [first])
  ledger.ask_for(0, [first, Want { copy_key: (2, 0, 0), name: "deleted" }])
  expect ledger.take_outgoing(session)?.wants == ["a"]
  ledger.ask_for(0, later)
  expect ledger.take_outgoing(session)?.wants == ["c"]
  ledger.ask_for(0, later)
  expect ledger.take_outgoing(session)?.wants == []
}

test "credit goes with the last of the WANT lines that are ahead of it" {
  var ledger = Ledger()
  session = ledger.connect(0)
  names = List.filled_by(101, i => "file-{i}")
  ledger.ask_for(0, List.filled_by(101, job => Want { copy_key: (job, 0, 0), name: names[job] }))
  ledger.issue([[credit(0, 5)]])
  expect ledger.take_outgoing(session) == Outgoing { wants: names[..100] }
  expect ledger.has_outgoing(session) and ledger.next_owed(session, 0) is none
  expect ledger.take_outgoing(session) == Outgoing { wants: names[100..], credits: [credit(0, 5)] }
  expect not ledger.has_outgoing(session)
}
