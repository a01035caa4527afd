part of budget

// A fate's running total only grows along a sector, from nothing to all of that fate's sand.
proof fn up_to_grows(entry: Entry, fate: Fate, from: Int, to: Int) {
  require from <= to
  claim 0 <= entry.up_to(fate, from) <= entry.up_to(fate, to) <= entry.volume_of(fate)

  sector = entry.sector
  (first, last) = (sector.share(sector.volume, from).abs(), sector.share(sector.volume, to).abs())
  if sector.volume != 0 {
    scaling_grows(entry.paired, sector.volume.abs(), first, last)
  }
}

proof fn scaling_grows(part: Int, whole: Int, first: Int, last: Int) {
  require 0 <= part <= whole and whole > 0 and 0 <= first <= last <= whole
  claim 0 <= part * first / whole <= part * last / whole <= part
  claim 0 <= first - part * first / whole <= last - part * last / whole <= whole - part
}

proof fn part_keeps_to_its_fate(entry: Entry, fate: Fate, stretch: Stretch) {
  require entry.sector.end() <= stretch.lap

  spec part = entry.part(fate, stretch)
  claim 0 <= part <= entry.volume_of(fate)
  claim if entry.sector.overlap(stretch) == 0 { part == 0 }
  claim if entry.sector.overlap(stretch) == entry.sector.width { part == entry.volume_of(fate) }

  prove every position: Int {
    (if position <= entry.sector.start { entry.up_to(fate, position) == 0 })
      and if position >= entry.sector.end() { entry.up_to(fate, position) == entry.volume_of(fate) }
  }

  if stretch.crosses_seam() {
    up_to_grows(entry, fate, stretch.end(), stretch.start)
  } else {
    up_to_grows(entry, fate, stretch.start, stretch.start + stretch.length)
  }
}

proof fn parts_keep_to_their_fate(entries: [Entry], fate: Fate, stretch: Stretch) {
  require every it in entries { it.sector.end() <= stretch.lap }
  claim 0
    <= held(entries, fate, stretch)
    <= entries.sum(it => it.part(fate, stretch))
    <= touched(entries, fate, stretch)

  if entries.last() is some(last) {
    parts_keep_to_their_fate(entries[..entries.size - 1], fate, stretch)
    part_keeps_to_its_fate(last, fate, stretch)
  }
}

proof fn up_to_makes_up_the_share(entry: Entry, position: Int) {
  claim entry.sector.share(entry.sector.volume, position)
    == entry.up_to(:shifted_in, position)
      + entry.up_to(:arrived, position)
      - entry.up_to(:shifted_out, position)
      - entry.up_to(:left, position)
      - entry.up_to(:untraced, position)
}

proof fn parts_make_up_the_volume(entries: [Entry], sectors: [Sector], stretch: Stretch) {
  require entries.size == sectors.size and every i, it in entries { it.sector == sectors[i] }
  claim sectors.sum(it => it.part(it.volume, stretch))
    == entries.sum(it => it.part(:shifted_in, stretch))
      + entries.sum(it => it.part(:arrived, stretch))
      - entries.sum(it => it.part(:shifted_out, stretch))
      - entries.sum(it => it.part(:left, stretch))
      - entries.sum(it => it.part(:untraced, stretch))

  if entries.last() is some(last) {
    parts_make_up_the_volume(entries[..entries.size - 1], sectors[..sectors.size - 1], stretch)
    up_to_makes_up_the_share(last, 0)
    up_to_makes_up_the_share(last, stretch.start)
    up_to_makes_up_the_share(last, stretch.end())
    up_to_makes_up_the_share(last, stretch.start + stretch.length)
    up_to_makes_up_the_share(last, stretch.lap)
  }
}

proof fn shifts_balance(entries: [Entry], sectors: [Sector], unpaired: [Amount], lap: Stretch) {
  require entries.size == sectors.size and entries.size == unpaired.size and lap.length == lap.lap
  require every i, it in entries {
    it.sector.end() <= lap.lap
      and it.volume_of(:shifted_in) - it.volume_of(:shifted_out) == sectors[i].volume - unpaired[i]
  }

  claim entries.sum(it => it.part(:shifted_in, lap)) - entries.sum(it => it.part(:shifted_out, lap))
    == sectors.sum(it => it.volume) - unpaired.sum()

  if entries.last() is some(last) {
    size = entries.size - 1
    shifts_balance(entries[..size], sectors[..size], unpaired[..size], lap)
    part_keeps_to_its_fate(last, :shifted_in, lap)
    part_keeps_to_its_fate(last, :shifted_out, lap)
  }
}
