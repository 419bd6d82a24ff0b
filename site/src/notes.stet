// The notebook's record of the paintings that have reached three hundred years.
import ./easel { Work }
import ./findings { Findings }

pub data Entry { work: Work, findings: Findings }

pub type Notes { pub readonly entries: List<Entry> }
  // The same picture with the same habits is never noted twice.
  claim every later in 0..@entries.size {
    every earlier in 0..later { @entries[earlier].work != @entries[later].work }
  }

pub fn Notes.new() -> Notes { Notes { entries: [] } }

pub fn Notes.add(edit self, work: Work, findings: Findings) {
  // A new painting goes at the end, and no earlier note is changed.
  spec is_new = every entry in old @entries { entry.work != work }
  claim @entries.size == old @entries.size + if is_new { 1 } else { 0 }
  claim every number, entry in old @entries { identical(@entries[number], entry) }
  claim if is_new {
    identical(@entries[@entries.size - 1], Entry { work, findings })
  }

  if @entries.all(entry => entry.work != work) { @entries.push(Entry { work, findings }) }
}
