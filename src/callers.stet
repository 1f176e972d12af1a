// How many callers are connected, at both addresses together.

pub shared port Callers = CallerCount { add, remove, size }

pub type CallerCount { count: Int = 0 }

// A caller is counted until this is dropped.
pub unique type Counted {} cleanup Callers.remove()

pub fn CallerCount.new() -> CallerCount { CallerCount {} }

pub fn CallerCount.add(edit self) -> Counted {
  @count += 1
  Counted {}
}

fn CallerCount.remove(edit self) { @count -= 1 }
pub fn CallerCount.size(self) -> Int { @count }
