// The bookkeeping of a best-first search through an airspace's bends, which are known by their
// positions. The caller gives each way a score, in any one unit, and lower is better.

// A way to a bend, either from the one before it or straight from the search's start.
pub data Lead { score: Int, bend: Size, previous: Size? }

pub fn is_better(a: Lead, b: Lead) -> Bool { a.score < b.score }

pub type Search {
  waiting: Heap<Lead>,
  pub readonly followed: List<Lead?>,  // the best way to each bend, once that's known
  scores_to_beat: List<Int>,
}

// Starts from the score of a straight leg to each bend. A way that scores `limit` or more is
// dropped.
pub inline fn Search.new(bends: Size, limit: Int, score_to: fn(Size) -> Int) -> Search {
  var first_legs = List<Lead>()
  for bend in 0..bends {
    score = score_to(bend)
    if score < limit { first_legs.push(Lead { score, bend, previous: none }) }
  }

  Search {
    waiting: Heap.of(first_legs, is_better),
    followed: List.filled(bends, none),
    scores_to_beat: List.filled(bends, limit),
  }
}

// Returns the best way to a bend that hasn't been reached yet. Looking for obstacles is slow, so it
// only asks whether the start can see a bend when it's about to go straight there.
pub inline fn Search.follow(edit self, is_in_sight: fn(Size) -> Bool) -> Lead? {
  while @waiting.pop(is_better) is some(lead) {
    if @followed[lead.bend] is not none { continue }
    if lead.previous is none and not is_in_sight(lead.bend) { continue }

    @followed[lead.bend] = lead
    return lead
  }

  none
}

pub inline fn Search.offer(edit self, lead: Lead) {
  if lead.score >= @scores_to_beat[lead.bend] { return }
  @scores_to_beat[lead.bend] = lead.score
  @waiting.push(lead, is_better)
}

// Returns the bends on the way to one that's been reached, ending with that one.
pub fn Search.path_to(self, bend: Size) -> List<Size> {
  var path = List<Size>(), next: Size? = bend
  while next is some(at) {
    path.push(at)
    next = (@followed[at] else panic("a lead comes from one that was followed")).previous
  }

  path.reversed()
}
