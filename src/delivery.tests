import ./samples { harbour_house, january }

type WillingPost {}

WillingPost is Post {
  fn send(self, _digest: Digest) -> Post.send { :accepted }
}

type WillingRecords {}

WillingRecords is Records {
  fn save_receipt(self, _receipt: Receipt) -> Records.save_receipt { :saved }
  fn mark_reported(self, _week: Date, _sent: [Digest]) -> Records.mark_reported { :saved }
}

with Post = WillingPost {}, Records = WillingRecords {}

fn dry_week() -> List<Digest> {
  harbour_house().wardens.map(warden => samples.dry_digest(warden))
}

fn deliver_dry_week(receipts: Set<Receipt> = Set()) -> Bool {
  deliver(january(4), dry_week(), receipts, (_, _) => {})
}

fn mailed() -> List<Text> { Post.send.calls.map(call => call.args.digest.warden.name) }

test "a week is marked reported only after its digests are accepted" {
  expect deliver_dry_week()
  expect Records.mark_reported.calls.map(call => call.args.week) == [january(4)]
  expect before Records.mark_reported(_, _) {
    Post.send.calls.count(call => call.result is some(:accepted)) == 3
  }

  expect before Records.mark_reported(_, _) { Records.save_receipt.calls.size == 3 }
}

test "each receipt is saved before the next mail goes" {
  _ = deliver_dry_week()
  expect before Post.send(_) { Records.save_receipt.calls.size == Post.send.calls.size }
}

test "a refused digest leaves the week unreported, and doesn't hold up the others" {
  refused = each(0..3)
  for _ in 0..refused { Post.send.answer_next(:accepted) }
  Post.send.answer_next(:not_accepted("550 no such user"))
  expect not deliver_dry_week()
  expect mailed() == ["Ann", "Bo", "Cy"]
  expect Records.mark_reported never called
  expect Records.save_receipt.calls.size == 2
}

test "a second try mails only the wardens who are left" {
  expect deliver_dry_week(Set.of([receipt_for(dry_week()[0]), receipt_for(dry_week()[2])]))
  expect mailed() == ["Bo"]
}

test "a relay that's down ends the run" {
  Post.send.answer_next(:relay_down("nothing is listening"))
  expect deliver_dry_week() fails :relay_down(_)
  expect mailed() == ["Ann"]
  expect Records.mark_reported never called
}

test "no more is sent once a receipt can't be saved" {
  Records.save_receipt.answer_next(:failed(io.error("receipts.json", :full)))
  expect deliver_dry_week() fails :not_saved(_)
  expect mailed() == ["Ann"]
  expect Records.mark_reported never called
}

test "a mail that gets no answer has no receipt, and leaves the week unreported" {
  Post.send.answer_next(each(:timed_out, :canceled, :malformed))
  expect deliver_dry_week() fails :interrupted
  expect Records.save_receipt never called
  expect Records.mark_reported never called
}

test "a week isn't said to be reported if the mark may not have been saved" {
  Records.mark_reported.answer_next(each(:timed_out, :canceled, :malformed))
  expect deliver_dry_week() fails :interrupted
}
