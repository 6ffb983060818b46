// What the sweep's tests share.
import ./device { Fate }
import ./parser { parse }
import ./procedure { Flush, JournalSize, Order, Procedure }
import ./script { Script }
import ./sweep { Failure, Sweep }
import ./terminal { Terminal }

pub fn findings(script: Script, procedure: Procedure) -> List<Failure?> {
  var sweep = Sweep(script, procedure)
  List.filled_by(sweep.point_count(), steps => sweep.try_point(steps))
}

// Each of the 64 sets of skips has a number.
pub fn procedure_numbered(order: Order, journal: JournalSize, number: Int) -> Procedure {
  Procedure {
    order,
    journal,
    skipped: Flush.all.filter(flush => ((number >> Int(flush)) & 1) == 1),
  }
}

// Counts in base 3, with a digit for each write. There can be millions, so it makes no list of
// them.
pub type FateCounter { writes: Int, number: Int = 0 }

pub FateCounter is Iterator {
  fn next(edit self) -> List<Fate>? {
    if @number == Int(3).pow(@writes) { return none }
    fates = List.filled_by(@writes, at => Fate.all[@number / Int(3).pow(at) % 3])
    @number += 1
    fates
  }
}

// Every choice of fates for the writes that are waiting.
pub fn every_choice_of_fates(terminal: Terminal) -> FateCounter {
  FateCounter { writes: terminal.device.cache.size }
}

test "the fates of three writes are counted through once each" {
  counted = FateCounter { writes: 3 }.list()
  expect counted.size == 27 and Set.of(counted).size == 27
  expect FateCounter { writes: 0 }.list().size == 1
}

// A tear leaves the values from here up whole.
pub const untearable = 0xFFFF_0000

// Each change is a setting and a value. An update that names a setting twice changes it once.
pub fn script_of(initial: [Int], updates: [List<(Int, Int)>]) -> Script {
  var text = ""
  for setting, value in initial { text.add("s{setting} = {value}\n") }
  for changes in updates {
    text.add("update Next\n")
    for setting, value in Map.of(changes, change => change) { text.add("s{setting} = {value}\n") }
  }

  parse(text)
}

// With so few settings and values, updates often overlap, undo each other or change nothing.
pub type Small = u8 where it < 3
pub type Changes = List<(Small, Small)> where 1 <= it.size <= 2
pub type SmallUpdates = List<Changes> where 1 <= it.size <= 3

pub fn small_script(updates: SmallUpdates) -> Script {
  script_of([0, 1, 2], updates.map(changes => changes.map(pair => (Int(pair.0), Int(pair.1)))))
}

// Each of these writes all four settings, but changes few values. So often only a torn setting
// leaves an update half applied.
pub type Bit = u8 where it < 2
pub type LongUpdates = List<[Bit; 4]> where 1 <= it.size <= 5

pub fn long_script(updates: LongUpdates, base: Int = 0) -> Script {
  script_of([base; 4], updates.map(bits => List.filled_by(4, at => (Int(at), base + bits[at]))))
}
