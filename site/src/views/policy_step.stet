import ../desk
import ../rules/policy { ResetFrom }
import ../rules/wording { policy_text }

live policy = desk.case.policy

table reset_label(from: ResetFrom) -> Str {
  :last_failure  => "The latest failure (Active Directory)"
  :first_failure => "The first failure (fixed window)"
  :each_failure  => "Each failure (sliding window)"
}

pub view PolicyStep() {
  <h3 class="say">"What does the company allow?"</h3>
  <p class="muted">"On a Windows domain, " <code>"net accounts /domain"</code> " prints these."</p>
  <label>
    "Failures that lock the account"
    <input
      inputmode="numeric"
      value={@policy.limit}
      on.change={desk.change(case => case.policy.limit = value)}
    />
  </label>
  <label>
    "Minutes until the count resets"
    <input
      inputmode="numeric"
      value={@policy.reset_minutes}
      on.change={desk.change(case => case.policy.reset_minutes = value)}
    />
  </label>
  <label>
    "Measured from"
    <select
      value={@policy.reset_from}
      on.change={desk.change(case => case.policy.reset_from = value)}
    >
      for from in ResetFrom.all { <option value={from.name}>{reset_label(from)}</option> }
    </select>
  </label>
  <label>
    "Minutes that a lock lasts (0 is until unlocked)"
    <input
      inputmode="numeric"
      value={@policy.lock_minutes}
      on.change={desk.change(case => case.policy.lock_minutes = value)}
    />
  </label>
  <label>
    <input
      type="checkbox"
      checked={@policy.sign_in_resets}
      on.change={desk.change(case => case.policy.sign_in_resets = checked)}
    />
    "A good sign-in resets the count"
  </label>
  <p class="fact policy-text">{policy_text(@policy)}</p>
  <label>
    "Minutes that a replayed lockout may be out by"
    <input
      inputmode="numeric"
      value={desk.case.tolerance}
      on.change={desk.change(case => case.tolerance = value)}
    />
  </label>
}
