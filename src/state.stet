// The state folder. The receipts have a small file of their own, since they're saved after each
// mail and the ledger may be large.
import codec
import io
import json { Json }
import time { Date }
import ./delivery { Records }
import ./digests { Digest }
import ./ledger { Ledger }
import ./older_state
import ./receipts { Receipt }
import ./site { Site }

pub type State {
  folder: Path,
  building_name: Text,
  pub ledger: Ledger,
  pub readonly receipts: Set<Receipt>,
  stamps: Stamps,
  early_batch_count: Size,  // It's only for `older_state.trusts_unstamped`.
}

// A backup of the ledger that's put back uses its batch numbers again, for other mail. So each
// number has a random stamp, and both files say which they mean.
type Stamps = Map<Size, Text>

data LedgerFile is Json {
  ledger: Ledger,
  stamps: Stamps = Map(),
  early_batch_count: Size? = none,
  building: Text? = none,  // Its name at the last real run. Only older state has none.
}

data ReceiptsFile is Json { receipts: Set<Receipt>, stamps: Stamps = Map() }

pub data Damaged { file: Text, reason: Text }
pub data LostLedger {}
pub data OtherBuilding { name: Text }

// A caller that goes on to save has to hold the folder's lock. A damaged file or a lost ledger is
// never taken for an empty one, which would mail everything again.
pub fn load(folder: Path, site: Site) -> State {
  // A folder that has a building's name is given to no other, and takes the site's current name.
  claim if succeeds {
    result.building_name == site.name
      and last read<LedgerFile> returned found
      and if found?.building is some(name) { name == site.name or site.former_names.has(name) }
  }

  // The ledger is saved before any receipt. So this looks at the receipts first, or a dry run could
  // miss the ledger of a first run that's under way.
  has_mailed = io.exists("{folder}/receipts.json")
  found = read<LedgerFile>(folder, "ledger.json")
  if found is none and has_mailed { fail LostLedger {} }

  saved = found else LedgerFile { ledger: Ledger {} }
  if saved.building is some(name) and name != site.name and not site.former_names.has(name) {
    fail OtherBuilding { name }
  }

  early_batch_count = saved.early_batch_count else older_state.early_batch_count(saved.ledger)
  mailed = read<ReceiptsFile>(folder, "receipts.json") else ReceiptsFile { receipts: Set() }
  receipts = mailed.receipts_for(saved.stamps, early_batch_count)
  var state = State {
    folder,
    building_name: site.name,
    ledger: saved.ledger,
    receipts,
    stamps: saved.stamps,
    early_batch_count,
  }

  state.drop_spent_receipts()
  state
}

// Leaves out the receipts that are for some other ledger's batches.
fn ReceiptsFile.receipts_for(self, stamps: Stamps, early_batch_count: Size) -> Set<Receipt> {
  @receipts.filter(receipt => match @stamps.get(receipt.batch) {
    some(stamp) => stamps.get(receipt.batch) == stamp
    none => older_state.trusts_unstamped(receipt, early_batch_count)
  })
}

fn read<T: Json + Owned>(folder: Path, file: Str) -> T? {
  saved = io.read("{folder}/{file}") catch io.Error { reason: :missing, .. } { return none }
  json.decode_saved<T>(saved) catch e { fail Damaged { file, reason: "{e}" } }
}

fn State.drop_spent_receipts(edit self) {
  // A receipt is kept for just as long as its batch is unsent.
  claim every receipt: Receipt {
    @receipts.has(receipt)
      == ((old @receipts).has(receipt)
        and any batch in @ledger.unsent { batch.number == receipt.batch })
  }

  unsent = Set.of(@ledger.unsent.map(batch => batch.number))
  @receipts.retain(receipt => unsent.has(receipt.batch))
}

// The two files are saved at different times, so either may have names that the other has left
// behind. That's safe because a former name stays listed, and every run renames both.
pub fn State.rename_zones(edit self, site: Site) {
  claim Ledger.rename_zones(site: site) returned _
  claim every receipt: Receipt {
    @receipts.has(receipt) == any saved in old @receipts { receipt == saved.renamed(site) }
  }

  @ledger.rename_zones(site)
  @receipts = Set.of(@receipts.map(receipt => receipt.renamed(site)))
}

// A batch gets its stamp when it's first saved.
pub fn State.save_ledger(edit self) {
  claim identical(self, State { ..old self, stamps: @stamps })

  @stamps = Map.of(
    @ledger.unsent,
    batch => (batch.number, @stamps.get(batch.number) else codec.hex(Random.bytes(16))),
  )
  file = LedgerFile {
    ledger: @ledger,
    stamps: @stamps,
    early_batch_count: @early_batch_count,
    building: @building_name,
  }

  io.save("{@folder}/ledger.json", json.encode(file))
}

fn State.save_receipts(self) {
  batches = Set.of(@receipts.map(receipt => receipt.batch))
  stamps = @stamps.filter((number, _) => batches.has(number))
  io.save("{@folder}/receipts.json", json.encode(ReceiptsFile { receipts: @receipts, stamps }))
}

pub State is Records {
  fn save_receipt(edit self, receipt: Receipt) -> Records.save_receipt {
    claim identical(@ledger, old @ledger)
    claim if result is :saved { io.save returned _ }

    @receipts.add(receipt)
    @save_receipts() catch e { return :failed(e) }
    :saved
  }

  fn mark_reported(edit self, week: Date, sent: [Digest]) -> Records.mark_reported {
    claim @ledger.unsent == (old @ledger.unsent).filter(batch => batch.week != week)
    claim before State.save_ledger(_) { Ledger.mark_reported(week: week, sent: sent) returned _ }
    claim if result is :saved { State.save_ledger returned _ }

    @ledger.mark_reported(week, sent)
    @save_ledger() catch e { return :failed(e) }
    @drop_spent_receipts()
    :saved
  }
}
