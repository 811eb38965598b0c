// How an edit to one entry affects `width_after`.
part of calendar

spec fn keeps_widths(a: [Entry], b: [Entry], count: Int, id: Int, first_width: Int) -> Bool {
  every some_count in 0..=count {
    width_after(a, some_count, id, first_width) == width_after(b, some_count, id, first_width)
  }
}

spec fn new_width(entry: Entry, id: Int) -> Int? {
  if entry.batch == id and entry.ending is some(:finished) { entry.to } else { none }
}

// Only the finished entries of a batch matter to its width.
proof fn same_widths(a: [Entry], b: [Entry], count: Int, id: Int, first_width: Int) {
  require 0 <= count <= a.size and count <= b.size
  claim if every at in 0..count { new_width(a[at], id) == new_width(b[at], id) } {
    keeps_widths(a, b, count, id, first_width)
  }

  if count > 0 { same_widths(a, b, count - 1, id, first_width) }
}

proof fn width_lasts(entries: [Entry], from: Int, to: Int, id: Int, first_width: Int) {
  require 0 <= from <= to <= entries.size and every at in from..to { entries[at].batch != id }
  claim width_after(entries, to, id, first_width) == width_after(entries, from, id, first_width)

  if from < to { width_lasts(entries, from, to - 1, id, first_width) }
}
