// The ledger, and every saved text of it that couldn't be read in full.
import json { Json }
import ../rules/damage { Damage, read_fully, remains_of }
import ../rules/order { Day }
import ./files { Numbers, read_contracts, read_limits, read_orders }
import ./ledger { Ledger, Removal, Tally, is_same_ledger }

pub type Cabinet { pub readonly ledger: Ledger, pub readonly damaged: List<Damage> }
  claim every method except [discard] { @damaged == old @damaged }

pub Cabinet is Json { is_saved = true }

pub fn Cabinet.new() -> Cabinet { Cabinet { ledger: Ledger(), damaged: [] } }

pub type FileKind = limits | contracts | orders

// Limits and contracts replace the earlier ones, and orders join those that are there.
pub type LoadEffect = replaced(FileKind) | joined(Tally)

pub fn Cabinet.load(
  edit self,
  kind: FileKind,
  bytes: [u8],
  today: Day,
  recorded: Set<Int>,
) -> LoadEffect {
  claim if fails { identical(self, old self) }

  // No file of any kind changes an order that's on the record.
  claim every id, order in old @ledger.orders {
    if recorded.has(id) { @ledger.orders.get(id) == order }
  }

  match kind {
    :limits => @ledger.load_limits(read_limits(bytes))
    :contracts => @ledger.load_contracts(read_contracts(bytes))
    :orders => return :joined(@ledger.load_orders(read_orders(bytes, today), recorded))
  }

  :replaced(kind)
}

pub fn Cabinet.remove(edit self, file: Numbers, recorded: Set<Int>, confirmed: Removal) {
  claim if fails { identical(self, old self) }

  // No removal takes or changes an order that's on the record.
  claim every id, order in old @ledger.orders {
    if recorded.has(id) { @ledger.orders.get(id) == order }
  }

  @ledger.remove_orders(file, recorded, confirmed)
}

pub fn Cabinet.discard(edit self, text: Str) {
  claim @damaged == (old @damaged).filter(damage => damage.text != text)
  claim identical(@ledger, old @ledger)

  @damaged.retain(damage => damage.text != text)
}

// The ledger is read whole or not at all, since orders would be misjudged without their limits and
// contracts.
pub fn read_cabinet(text: Str) -> Cabinet {
  claim result.damaged.any(damage => damage.text == text)
    or (json.decode_saved<Cabinet>(text) returns whole
      and result.damaged == whole.damaged
      and is_same_ledger(result.ledger, whole.ledger))

  cabinet = read_fully<Cabinet>(text) else salvage(text)
  Cabinet { ..cabinet, ledger: cabinet.ledger.with_names_merged() }
}

fn salvage(text: Str) -> Cabinet {
  remains = remains_of(text, "ledger")
  Cabinet {
    ledger: read_fully<Ledger>(remains.contents) else Ledger(),
    damaged: remains.older_damage + [Damage { text, towns: [] }],
  }
}
