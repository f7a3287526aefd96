// Keeps each mill's record until all of its ants are safe or dead, which can be long after it has
// stopped turning.
import ./ant { Ant }
import ./record { Record }

pub type Ledger { pub readonly open_records: List<Record> = [] }

pub fn Ledger.new() -> Ledger { Ledger {} }

pub fn Ledger.open(edit self, mill: Int) { @open_records.push(Record { number: mill }) }

fn Ledger.record_of(edit self, mill: Int) -> edit Record {
  edit record = @open_records.first_where(each => each.number == mill)
    else panic("a record stays open while it has ants")
  record
}

pub fn Ledger.note_caught(edit self, mill: Int, caught: Size) {
  edit record = @record_of(mill)
  record.most_caught = max(record.most_caught, caught)
}

// Settles the ants that have just fed or starved.
pub fn Ledger.record_fates(edit self, edit ants: [Ant]) {
  claim every i, was in old ants { was.has_fed_or_starved() or ants[i].plight == was.plight }

  for edit ant in ants {
    if ant.settle() is some((mill, fate)) { @record_of(mill).add(fate) }
  }
}

// Removes and returns the records that have no ant left to settle.
pub fn Ledger.close_settled(edit self, ants: [Ant]) -> List<Record> {
  var closed = List<Record>()
  for record in replace(edit @open_records, []) {
    if ants.any(ant => ant.plight?.mill == record.number) {
      @open_records.push(record)
    } else {
      closed.push(record)
    }
  }

  closed
}
