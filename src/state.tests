import system { FakeDisk }
import ./events { Event }
import ./samples { at, harbour_house, january, ledger_in_format, trip }

with Fs, Disk, FileInfo, FileControl = FakeDisk.new()

// A saved state with one unsent batch, one settled event and one that's waiting.
fn planned() -> State {
  io.make_folders("state")
  var state = load("state", harbour_house())
  precise = Event { ..trip("2-hall", 5, "10:00"), time: at(5, "10:00") + 1us }
  _ = state.ledger.plan(
    harbour_house(),
    [precise, trip("3-plant", 11, "07:00")],
    january(4),
    at(11, "08:00"),
  )
  state.save_ledger()
  state
}

fn anns_receipt() -> Receipt {
  Receipt { week: january(4), batch: 1, warden: "ann@example.com", zones: ["1-lobby"] }
}

test "a folder that's empty or doesn't exist yet is an empty state" {
  if each(false, true) { io.make_folders("state") }
  expect load("state", harbour_house()).ledger == Ledger {}
}

test "the ledger reads back, to the microsecond" {
  saved = planned().ledger
  expect load("state", harbour_house()).ledger == saved
}

test "a receipt is kept until its week is reported" {
  with Records = take planned() {
    expect Records.save_receipt(anns_receipt()) is :saved
    expect load("state", harbour_house()).receipts.keys() == [anns_receipt()]

    expect Records.mark_reported(january(4), []) is :saved
    state = load("state", harbour_house())
    expect state.receipts.is_empty() and state.ledger.unsent.is_empty()
    expect state.ledger.reported_weeks.keys() == [january(4)]
  }
}

test "a damaged file is refused" {
  _ = planned()
  io.save("state/{each("ledger.json", "receipts.json")}", each("", "\{}", `{"ledger":`))
  expect load("state", harbour_house()) fails Damaged { .. }
}

test "a new receipt for a batch from before stamps counts for no other batch of that number" {
  _ = planned()
  early_ledger = ledger_in_format(7, io.read_text("state/ledger.json"))
  io.save("state/ledger.json", early_ledger)

  var state = load("state", harbour_house())
  state.save_ledger()
  with Records = edit state { expect Records.save_receipt(anns_receipt()) is :saved }
  expect load("state", harbour_house()).receipts.keys() == [anns_receipt()]

  io.save("state/ledger.json", early_ledger.replace("2-hall", "1-lobby"))
  expect load("state", harbour_house()).receipts.is_empty()
}
