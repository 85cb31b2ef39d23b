// What's known to have happened: the password change, and every lockout since.
import json { Json }
import ./minutes { Minute, Span, day }
import ./policy { Policy }

// The replay visits every minute, so without a limit a mistyped year would hang the page.
pub const max_days = 90

pub data Lockout {
  key at: Minute,
  unlocked_at: Minute? = none,
  // The caller typed the old password. The account did lock, but that says nothing of the devices.
  is_mistake: Bool = false,
}

pub table Refusal  | message: Str {
  before_change    | "That's before the password was changed."
  too_long         | "A case can cover at most 90 days from the password change."
  already_listed   | "That lockout is already listed."
  after_a_lockout  | "That's after the first lockout."
  before_a_lockout | "There's a lockout listed after that."
  unlock_too_early | "That's before the account locked."
  unlock_too_late  | "The account had locked again by then."
  not_listed       | "That lockout is no longer listed."
  in_the_future    | "That time hasn't come yet."
  already_off      | "That overlaps another test of the same source."
  not_off          | "It wasn't switched off at that time."
}

// Nothing is known about the time after `checked_until`, so it never counts as quiet.
pub type History {
  pub readonly changed_at: Minute,
  pub readonly checked_until: Minute,
  pub readonly lockouts: List<Lockout>,
  // The technician's own answer, which a later lockout takes `checked_until` past.
  last_check: Minute? = none,
}
  claim @changed_at <= @checked_until <= @changed_at + max_days * day
  claim every lockout in @lockouts { @changed_at <= lockout.at <= @checked_until }
  claim every i in 1..@lockouts.size { @lockouts[i - 1].at < @lockouts[i].at }

pub History is Json

pub fn History.new(changed_at: Minute) -> History {
  History { changed_at, checked_until: changed_at, lockouts: [] }
}

pub fn History.period(self) -> Span { Span { from: @changed_at, until: @checked_until + 1 } }

// The lockouts that are evidence about the devices.
pub fn History.unmarked(self) -> List<Lockout> {
  claim every i in 1..result.size { result[i - 1].at < result[i].at }

  @lockouts.filter(lockout => not lockout.is_mistake)
}

pub fn History.last_unmarked_at(self) -> Minute? {
  claim every lockout in @lockouts {
    lockout.is_mistake or (result is some(last) and lockout.at <= last)
  }

  claim if result is some(last) {
    any lockout in @lockouts { lockout.at == last and not lockout.is_mistake }
  }

  @unmarked().map(lockout => lockout.at).max()
}

pub fn History.up_to_last_lockout(self) -> History {
  checked_until = @lockouts.map(lockout => lockout.at).max() else @changed_at
  History { ..self, checked_until, last_check: none }
}

// Nothing later can be entered.
pub fn History.last_minute(self) -> Minute { @changed_at + max_days * day }

pub fn History.set_changed_at(edit self, at: Minute) {
  if @lockouts.any(lockout => lockout.at < at) { fail Refusal.after_a_lockout }
  if @lockouts.any(lockout => lockout.at > at + max_days * day) { fail Refusal.too_long }
  was_checked = @checked_until > @changed_at or not @lockouts.is_empty()
  @checked_until = if was_checked { @checked_until.clamp(at, at + max_days * day) } else { at }
  @last_check = @last_check.map(checked => min(checked, @checked_until))
  @changed_at = at
}

pub fn History.set_checked_until(edit self, at: Minute) {
  @check_range(at)
  if @lockouts.any(lockout => lockout.at > at) { fail Refusal.before_a_lockout }
  @checked_until = at
  @last_check = at
}

pub fn History.add(edit self, at: Minute) {
  claim if fails { identical(self, old self) } else { @lockouts.any(lockout => lockout.at == at) }

  // The other lockouts keep their marks, and the new one has none.
  claim every lockout in old @lockouts { @lockouts.has(lockout) }
  claim every lockout in @lockouts { (old @lockouts).has(lockout) or lockout == Lockout { at } }

  @check_range(at)
  if @lockouts.any(lockout => lockout.at == at) { fail Refusal.already_listed }
  position = @lockouts.find_where(lockout => lockout.at > at) else @lockouts.size
  @lockouts.insert(position, Lockout { at })
  @checked_until = max(@checked_until, at)
}

pub fn History.remove(edit self, at: Minute) {
  position = @lockouts.find_where(lockout => lockout.at == at) else return
  _ = @lockouts.remove(position)

  // A mistyped lockout mustn't leave the time before it counted as quiet.
  if at == @checked_until {
    latest = @lockouts.map(lockout => lockout.at).max() else @changed_at
    @checked_until = (@last_check else latest).clamp(latest, at)
  }
}

pub fn History.set_unlock(edit self, locked_at: Minute, unlocked_at: Minute?) {
  position = @lockouts.find_where(lockout => lockout.at == locked_at) else fail Refusal.not_listed
  if unlocked_at is some(at) {
    if at < locked_at { fail Refusal.unlock_too_early }
    if @lockouts.get(position + 1) is some(next) and next.at < at { fail Refusal.unlock_too_late }
  }

  @lockouts[position].unlocked_at = unlocked_at
}

pub fn History.set_mistake(edit self, at: Minute, is_mistake: Bool) {
  // Only that lockout's mark changes, so clearing it puts the case back as it was.
  claim self == History { ..old self, lockouts: @lockouts }
  claim @lockouts.size == old @lockouts.size and every i, before in old @lockouts {
    @lockouts[i] == if before.at == at { Lockout { ..before, is_mistake } } else { before }
  }

  @lockouts = @lockouts.map(it => if it.at == at { Lockout { ..it, is_mistake } } else { it })
}

fn History.check_range(self, at: Minute) {
  if at < @changed_at { fail Refusal.before_change }
  if at > @last_minute() { fail Refusal.too_long }
}

// When the account opened again, by hand or by itself. It's none if that isn't known to happen.
pub fn Lockout.reopened_at(self, policy: Policy) -> Minute? {
  if policy.lock_minutes == 0 { return @unlocked_at }
  expiry = @at + policy.lock_minutes
  min(expiry, @unlocked_at else expiry)
}

// When the account reopened after the lockout at `position`, if the one at `next` came next. It's
// none if that takes an unlock that wasn't entered. A lock that nobody ended outlasts the history.
fn History.reopening(self, position: Size, next: Size, policy: Policy) -> Minute? {
  reopened_at = @lockouts[position].reopened_at(policy) else @period().until
  if @lockouts.get(next) is some(later) and later.at < reopened_at { none } else { reopened_at }
}

// True if the next lockout shows that someone unlocked this one, at a time that wasn't entered.
pub fn History.lacks_unlock(self, position: Size, policy: Policy) -> Bool {
  @reopening(position, position + 1, policy) is none
}

// As `reopening`, but a missing unlock is taken as immediate.
pub fn History.locked_until(self, position: Size, next: Size, policy: Policy) -> Minute {
  @reopening(position, next, policy) else @lockouts[position].at
}

pub fn History.locked_spans(self, policy: Policy) -> List<Span> {
  List.filled_by(@lockouts.size, position => Span {
    from: @lockouts[position].at,
    until: @locked_until(position, position + 1, policy),
  })
}

// The time from each unmarked lockout to the next.
pub fn History.gaps(self) -> List<Int> {
  spec counted = @lockouts.filter(lockout => not lockout.is_mistake)
  claim result.size == max(counted.size - 1, 0)
  claim every i in 0..result.size { result[i] == counted[i + 1].at - counted[i].at }
  claim every gap in result { gap > 0 }

  unmarked = @unmarked()
  List.filled_by(max(unmarked.size - 1, 0), i => unmarked[i + 1].at - unmarked[i].at)
}

// The usual gap is the median, or the longer of the two in the middle.
pub fn History.usual_gap(self) -> Int? {
  claim (result is none) == (@lockouts.count(lockout => not lockout.is_mistake) < 2)
  claim if result is some(usual) { is_median(usual, @gaps()) }

  gaps = @gaps().sorted()
  proof middle_is_median(gaps)
  gaps.get(gaps.size / 2)
}

// At most half of the gaps are shorter, and more than half are no longer.
pub spec fn is_median(usual: Int, gaps: [Int]) -> Bool {
  gaps.count(gap => gap < usual) <= gaps.size / 2 < gaps.count(gap => gap <= usual)
}

proof fn middle_is_median(gaps: [Int]) {
  require gaps.sorted((a, b) => a < b)
  claim if gaps.size > 0 { is_median(gaps[gaps.size / 2], gaps) }

  if gaps.size > 0 {
    half = gaps.size / 2
    middle = gaps[half]

    // The middle gap and all before it are no longer than it, which is more than half.
    prove gaps[..half + 1].count(gap => gap <= middle) == half + 1
  }
}
