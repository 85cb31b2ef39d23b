// The company's limit on failed attempts, and what each attempt does to the count.
import json { Json }
import ./minutes { Minute }
import ./policy_spec

// These ranges are the ones that Active Directory accepts.
pub type Limit = Int where 1 <= it <= 999, "Enter a number from 1 to 999."
pub type ResetMinutes = Int where 1 <= it <= 99_999, "Enter from 1 to 99,999 minutes."
pub type LockMinutes = Int where 0 <= it <= 99_999, "Enter from 0 to 99,999 minutes."

// Where the reset time is measured from. With `each_failure`, they drop out one at a time.
pub type ResetFrom = last_failure | first_failure | each_failure

pub data Policy is Json {
  limit: Limit = 5,
  reset_minutes: ResetMinutes = 30,
  reset_from: ResetFrom = :last_failure,
  // Zero means that the account stays locked until someone unlocks it.
  lock_minutes: LockMinutes = 30,
  sign_in_resets: Bool = true,
}

// One try with the old password. `suspect` is a position in the case's list of suspects.
pub data Failure { at: Minute, suspect: Size }

pub type Attempt = failure(Failure) | sign_in(Minute)

pub fn Attempt.at(self) -> Minute {
  match self {
    :failure(failure) => failure.at
    :sign_in(minute) => minute
  }
}

// The failures that count against an account, oldest first. It's locked while they're at the limit.
pub type Account { pub readonly policy: Policy, pub readonly counted: List<Failure> }
  claim @counted.size <= @policy.limit

pub fn Account.new(policy: Policy) -> Account { Account { policy, counted: [] } }

pub fn Account.is_locked(self) -> Bool { @counted.size == @policy.limit }

// Ends a lock that has run out, and forgets the failures that the policy no longer counts.
pub fn Account.wait_until(edit self, now: Minute) {
  claim @policy == old @policy
  claim @counted == policy_spec.after_waiting(@policy, old @counted, now)

  last = @counted.last() else return
  reset = @policy.reset_minutes
  if @is_locked() {
    if 0 < @policy.lock_minutes <= now - last.at { @counted.clear() }
    return
  }

  match @policy.reset_from {
    :last_failure => if now - last.at >= reset { @counted.clear() }
    :first_failure => if now - @counted[0].at >= reset { @counted.clear() }
    :each_failure => @counted.retain(failure => now - failure.at < reset)
  }
}

// Returns true if this is the attempt that locks the account.
pub fn Account.receive(edit self, attempt: Attempt) -> Bool {
  claim @policy == old @policy
  claim @counted == policy_spec.after_attempt(@policy, old @counted, attempt)
  claim result == policy_spec.is_last_straw(@policy, old @counted, attempt)
  claim every failure in @counted { (old @counted).has(failure) or attempt == :failure(failure) }

  @wait_until(attempt.at())
  if @is_locked() { return false }
  match attempt {
    :failure(failure) => @counted.push(failure)
    :sign_in(_) => if @policy.sign_in_resets { @counted.clear() }
  }

  @is_locked()
}

// A lockout in the replay, with the failures that added up to it.
pub data Lock { blamed: List<Failure> } where blamed.size > 0

pub fn Lock.last_straw(self) -> Failure { @blamed[@blamed.size - 1] }

pub fn Lock.at(self) -> Minute {
  claim @blamed.last()?.at == result

  @last_straw().at
}

// Plays the attempts, in order, against an account that starts with no failures.
pub fn replay(policy: Policy, attempts: [Attempt]) -> List<Lock> {
  claim result.map(lock => lock.blamed[..]) == policy_spec.locks(policy, attempts)

  // The account never locks short of the limit, or on a failure that nobody made.
  claim every lock in result { lock.blamed.size == policy.limit }
  claim every lock in result {
    every failure in lock.blamed { attempts.has(:failure(failure)) }
  }

  var account = Account(policy), locks = List<Lock>()
  for i, attempt in attempts {
    invariant account.counted == policy_spec.counted(policy, attempts[..i])
    invariant every failure in account.counted { attempts.has(:failure(failure)) }

    // The locks so far are the ones that the spec gives for the attempts so far.
    invariant locks.map(lock => lock.blamed[..]) == policy_spec.locks(policy, attempts[..i])

    if account.receive(attempt) { locks.push(Lock { blamed: account.counted }) }
  }

  locks
}
