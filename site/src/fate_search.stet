// Chooses the fates that the sweep tries for one cut, and the order that it tries them in.
//
// Each waiting write triples the choices, and a cache can hold 50. So they're walked as a tree, a
// write at a time, and a branch is dropped once it can't end worse than the failure in hand.
//
// The sweep shows the first of several equally bad cuts. So any change to the order here, though it
// would leave every square's verdict as it is, changes recipes and replays.
import ./device { Fate, Write }
import ./outlook { Branch, CutCount }
import ./proofs/hardware { later_fates_do_not_matter }
import ./proofs/sweeping {
  choices_left, is_branch_of, is_pending, is_ruled_out, is_search_of, passes_through,
}
import ./terminal { Terminal }
import ./verdict { Verdict }

// A cache of up to this many writes is quick to search in any order.
const max_short_cache = 8

// What's still to be tried, in two stacks. `simple` goes first, and only decides which cut is
// shown, since the tree in `branches` has those fates too.
pub data FateSearch { cuts: CutCount, simple: List<List<Fate>>, branches: List<Branch> }

// The first of two cuts has only the tree.
pub fn FateSearch.new(terminal: Terminal, cuts: CutCount) -> FateSearch {
  claim is_search_of(result, terminal, cuts)
  claim every fates: List<Fate> { is_pending(result.branches, terminal, fates) }

  var simple = if cuts == :one_cut { simple_fates(terminal.device.cache) } else { [] }
  simple.reverse()
  FateSearch { cuts, simple, branches: [Branch(terminal)] }
}

// The next fates to try, or none once no others could end worse than `shown`.
pub fn FateSearch.next(edit self, terminal: Terminal, shown: Verdict) -> List<Fate>? {
  proved require is_search_of(self, terminal, @cuts)
  spec count = terminal.device.cache.size
  claim never panics
  claim terminates
  claim is_search_of(self, terminal, old @cuts)
  claim match result {
    some(next) => next.size == count and choices_left(self, count) < choices_left(old self, count)
    none => @branches.is_empty()
  }

  // Any fates that it passes over are no worse, or leave just what the next do.
  claim every fates: List<Fate> {
    if fates.size == count and is_pending(old @branches, terminal, fates) {
      is_pending(@branches, terminal, fates)
        or is_ruled_out(terminal.after_cut(fates), shown, @cuts)
        or (result is some(next) and terminal.after_cut(next) == terminal.after_cut(fates))
    }
  }

  if @simple.pop() is some(fates) { return fates }
  while @branches.pop() is some(branch) {
    decreases choices_left(self, count)
    invariant choices_left(self, count) <= choices_left(old self, count)
    invariant is_search_of(self, terminal, old @cuts)
    invariant every fates: List<Fate> {
      if fates.size == count and is_pending(old @branches, terminal, fates) {
        is_pending(@branches, terminal, fates)
          or is_ruled_out(terminal.after_cut(fates), shown, @cuts)
      }
    }

    if not branch.may_end_worse(terminal, shown, @cuts) { continue }
    if branch.fates.size == terminal.device.cache.size { return branch.fates }
    @branches.append(forks_of(branch, terminal).reversed())
  }

  none
}

// Fates in which one write is out of step with the rest. That's usually enough for the worst
// failure, and makes a recipe that's easy to follow, such as "Lose 19 writes. Land key_slot = 2."
pub fn simple_fates(cache: [Write]) -> List<List<Fate>> {
  claim every fates in result { fates.size == cache.size }

  count = cache.size
  var lists = List<List<Fate>>()
  for usual in [Fate.lost, Fate.landed] {
    for odd in [Fate.lost, Fate.landed, Fate.torn] {
      for at in 0..count {
        lists.push(List.filled_by(count, other => if other == at { odd } else { usual }))
      }
    }
  }

  // Recovery may mend a torn setting from another update's page, but not if only close marks land.
  closing = cache.map(write => if write is :journal(_, _, :close) { Fate.landed } else { :lost })
  for at in 0..count {
    lists.push(List.filled_by(count, other => if other == at { :torn } else { closing[other] }))
  }

  lists
}

// One for each fate of the next write, unless it leaves just what another does.
fn forks_of(branch: Branch, terminal: Terminal) -> List<Branch> {
  require branch.fates.size < terminal.device.cache.size
  proved require is_branch_of(branch, terminal)
  claim result.size <= 3
  claim every fork in result {
    is_branch_of(fork, terminal) and fork.fates.size == branch.fates.size + 1
  }

  claim every fates: List<Fate> {
    if passes_through(branch, terminal, fates) {
      any fork in result { passes_through(fork, terminal, fates) }
    }
  }

  cache = terminal.device.cache
  write = cache[branch.fates.size]

  // A lost setting can seem to be replaceable by a record far down a long cache, and only there
  // turn out not to be. So landing it comes first, which saves seconds.
  lands_first = cache.size > max_short_cache and write is :setting(_, _)
  var forks = List<Branch>()
  for fate in if lands_first { [Fate.landed, :torn, :lost] } else { [Fate.lost, :torn, :landed] } {
    flash = branch.flash.after_write(write, fate)
    proof later_fates_do_not_matter(terminal.device, branch.fates, fate, branch.fates.size)
    if forks.all(fork => fork.flash != flash) {
      forks.push(Branch { fates: branch.fates + [fate], flash })
    }
  }

  forks
}
