// Something that a household may do only so many times in any year.
import server/store
import ./policy

// Every use is kept, unless it's given back. They're few, and a clock that jumps ahead and back
// then can't lose one.
pub type Allowance { pub readonly uses: List<Moment> = [] }
pub Allowance is store.Row, Equal

pub fn Allowance.new() -> Allowance { Allowance {} }

// The claims spell out the year, so that they'd notice a change to the policy's.
pub spec fn Allowance.used_in_year(self, start: Moment) -> Int {
  @uses.count(used_at => start <= used_at and used_at - start < 24h * 365)
}

pub spec fn Allowance.used_lately(self, now: Moment) -> Int {
  @uses.count(used_at => now - used_at < 24h * 365)
}

pub spec fn Allowance.has_kept(self, earlier: Allowance) -> Bool {
  @uses.size >= earlier.uses.size and every i, used_at in earlier.uses { @uses[i] == used_at }
}

pub spec fn Allowance.is_without(self, earlier: Allowance, used_at: Moment) -> Bool {
  earlier.uses.find(used_at) is some(at) and @uses == earlier.uses[..at] + earlier.uses[at + 1..]
}

// A use that's dated after `now`, because the clock was set back, counts too.
pub fn Allowance.left(self, limit: Int, now: Moment) -> Int {
  claim result == max(limit - @used_lately(now), 0)

  max(limit - @uses.count(used_at => now - used_at < policy.year), 0)
}

// When the next use is allowed, or none if one is allowed now.
pub fn Allowance.next_at(self, limit: Int, now: Moment) -> Moment? {
  if @left(limit, now) > 0 { return none }
  @uses.sorted().last_items(limit).first().map(used_at => used_at + policy.year)
}

// Returns false, and changes nothing, if there's none left.
pub fn Allowance.spend(edit self, limit: Int, now: Moment) -> Bool {
  claim result == ((old self).used_lately(now) < limit)
  claim @uses == if result { old @uses + [now] } else { old @uses }

  // No year goes over the limit, wherever it starts and whatever the clock does.
  claim every start: Moment {
    if (old self).used_in_year(start) <= limit { @used_in_year(start) <= limit }
  }

  if @left(limit, now) == 0 { return false }
  @uses.push(now)
  true
}

// Gives back just one use, even if others were made at the same moment.
pub fn Allowance.give_back(edit self, used_at: Moment) {
  claim @is_without(old self, used_at)
  claim every start: Moment { @used_in_year(start) <= (old self).used_in_year(start) }
  claim every now: Moment {
    @used_lately(now) == (old self).used_lately(now) - Int(now - used_at < 24h * 365)
  }

  @uses.remove(@uses.find(used_at) else panic("only what was spent is given back"))
}
