// Sends a week's digests, and records how far that got.
import io
import time { Date }
import ./digests { Digest }
import ./receipts { Receipt, receipt_for }

pub port Post {
  // `not_accepted` is about this mail, and `relay_down` would happen to any other too. The provider
  // sets the time limits.
  send(digest: Digest) within forever -> accepted | not_accepted(Text) | relay_down(Text)
}

pub port Records {
  save_receipt(receipt: Receipt) keeps within forever -> saved | failed(io.Error)
  mark_reported(week: Date, sent: [Digest]) keeps within forever -> saved | failed(io.Error)
}

// Each of these ends the run.
pub type Halt = relay_down(Text) | not_saved(io.Error) | interrupted

// Sends each digest that has no receipt. Returns true if that leaves the week reported. One mail
// that isn't accepted doesn't hold up the others.
pub fn deliver(
  week: Date,
  digests: [Digest],
  receipts: Set<Receipt>,
  on_answer: fn(Digest, Text?),
) -> Bool {
  // The week is marked reported only after all of its digests have been accepted.
  claim before Records.mark_reported(marked, sent) {
    marked == week and sent == digests and every digest in digests {
      receipts.has(receipt_for(digest)) or Post.send(digest) returned :accepted
    }
  }

  // A receipt is only made for a digest that was accepted, and one that has a receipt isn't sent.
  claim before Records.save_receipt(receipt) {
    last Post.send(digest) returned :accepted and receipt == receipt_for(digest)
  }

  claim before Post.send(digest) {
    digests.has(digest) and not receipts.has(receipt_for(digest))
  }

  // It says that the week is reported just when that has been saved.
  claim if succeeds { result == Records.mark_reported(week) returned :saved }

  // One refusal holds up nobody else, and without one the week does get reported.
  claim if succeeds {
    every digest in digests {
      receipts.has(receipt_for(digest)) or Post.send(digest) called
    }
  }

  claim if succeeds { result or Post.send returned :not_accepted(_) }

  // It gives up only at a relay that's down, a record that can't be saved, or an interruption.
  claim if fails {
    (last Post.send returned answer and not (answer is :accepted | :not_accepted(_)))
      or (last Records.save_receipt returned outcome and outcome is not :saved)
      or (last Records.mark_reported returned outcome and outcome is not :saved)
  }

  var is_complete = true
  for at, digest in digests {
    invariant every done in digests[..at] {
      not is_complete or receipts.has(receipt_for(done)) or Post.send(done) returned :accepted
    }

    if receipts.has(receipt_for(digest)) { continue }

    match Post.send(digest) {
      :accepted => {
        match Records.save_receipt(receipt_for(digest)) {
          :saved => on_answer(digest, none)
          :failed(e) => fail Halt.not_saved(e)
          :timed_out | :canceled | :malformed => fail Halt.interrupted
        }
      }
      :not_accepted(reason) => {
        is_complete = false
        on_answer(digest, reason)
      }
      :relay_down(reason) => fail Halt.relay_down(reason)
      :timed_out | :canceled | :malformed => fail Halt.interrupted
    }
  }

  if not is_complete { return false }

  match Records.mark_reported(week, digests) {
    :saved => true
    :failed(e) => fail Halt.not_saved(e)
    :timed_out | :canceled | :malformed => fail Halt.interrupted
  }
}
