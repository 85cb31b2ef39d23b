// The sentences in which the page reports its findings.
import ./analysis { Analysis }
import ./devices { Habit, Hours, Schedule }
import ./ledger { Step }
import ./minutes {
  Minute, Span, clock_text, every_day, length_text, midnight, no_end, time_text, weekday_names,
  working_days,
}
import ./policy { Policy }
import ./ranking { Strength, awake_count, fit_equally, is_only_together }
import ./stretches { Stretch }
import ./theories { Theory }

pub const only_mistakes_text = "Every lockout is marked as the caller's mistake"

pub table strength_text(strength: Strength) -> Str {
  :strong   => "Strong fit"
  :partial  => "Partial fit"
  :weak     => "Weak fit"
  :no_match => "No match"
}

// This follows a lockout's time or number.
pub fn mark_text(is_mistake: Bool) -> Str {
  if is_mistake { " (caller's mistake)" } else { "" }
}

pub fn habit_text(habit: Habit) -> Text {
  tries = habit.tries.with_noun("try", "tries")
  interval = habit.interval else return "{tries} on waking"
  "{tries} every {length_text(interval)}"
}

pub fn worked_out_text(worked_out: Habit?) -> Text? {
  "{habit_text(try worked_out)}, worked out from the lockouts"
}

pub fn score_text(analysis: Analysis, theory: Theory) -> Text {
  lockouts = theory.lockout_count().with_noun("lockout", "lockouts")
  if theory.never_locks {
    return "Never locks it alone. Awake for {awake_count(analysis.evidence, theory.members)} of {lockouts}."
  }

  alarms = theory.false_alarm_count()
  predicts = if alarms == 0 { "no others" } else { "{alarms} that didn't happen" }
  score = "Explains {theory.explained_count()} of {lockouts}, and predicts {predicts}."
  if not theory.has_free_match() { return score }
  verb = if theory.timed.size == 1 { "is" } else { "are" }
  "{score} {analysis.names(theory.timed)} {verb} timed from the first lockout."
}

// What else the technician should know about the likeliest theory.
pub fn remarks(analysis: Analysis, best: Theory) -> List<Text> {
  var sentences = List<Text>()
  if is_only_together(analysis.as_entered, best) {
    sentences.push(
      "Neither locks the account alone. Only together do they reach the limit of {analysis.evidence.policy.limit}."
    )
  } else if best.members.size == 2 {
    sentences.push("The two fit better together than either does alone.")
  }

  if analysis.ranking.get(1) is some(next) and fit_equally(best, next) {
    sentences.push(
      "The times fit {analysis.names(next.members)} just as well, so only a test can tell."
    )
  }

  sentences
}

pub fn match_text(stretch: Stretch) -> Text {
  if stretch.is_mistake() { return "Caller's mistake" }
  late = stretch.minutes_late() else return "Not explained"
  if late == 0 { return "On the minute" }
  "{length_text(late.abs())} {if late > 0 { "later" } else { "earlier" }}"
}

pub fn blame_text(analysis: Analysis, members: [Size], stretch: Stretch) -> Text {
  if stretch.is_mistake() { return "Left out of the fit" }
  lock = stretch.ending.explanation() else return "None"
  shares = members.filter_map(member => {
    count = lock.blamed.count(failure => failure.suspect == member)
    if count == 0 { none } else { "{count} from {analysis.names([member])}" }
  })

  shares.join(", ")
}

pub fn step_text(analysis: Analysis, stretches: [Stretch], step: Step) -> Text {
  policy = analysis.evidence.policy
  times = if step.times == 1 { "once" } else { "{step.times} times" }
  is_locked = step.counts.sum() == policy.limit
  match step.event {
    :failed(suspect) if is_locked and is_set_aside(stretches, step.at) => "{analysis.names([suspect])} fails {times}, and the replay locks. That's set aside, since the real lockout was the caller's mistake."
    :failed(suspect) if is_locked =>
      "{analysis.names([suspect])} fails {times}, and the account locks."
    :failed(suspect) => "{analysis.names([suspect])} fails {times}."
    :ignored(suspect) =>
      "{analysis.names([suspect])} tries {times} while it's locked, which isn't counted."
    :signed_in if policy.sign_in_resets => "A good sign-in resets the count."
    :signed_in => "A good sign-in leaves the count as it is."
    :turned_away => "A good sign-in is refused, since the account is locked."
    :timed_out => "The reset time of {length_text(policy.reset_minutes)} runs out."
    :reopened => "The lock runs out."
    :restarted => "After the real lockout, the count starts again."
    :looked_past_mistakes(at) => "Without the caller's mistake, the replay locks on {time_text(at)}. That explains the real lockout after the mistake."
  }
}

fn is_set_aside(stretches: [Stretch], locked_at: Minute) -> Bool {
  stretches.any(stretch => stretch.is_mistake() and stretch.ending.matched_at() == locked_at)
}

pub fn policy_text(policy: Policy) -> Text {
  lasts = if policy.lock_minutes == 0 {
    "until it's unlocked"
  } else {
    "for {length_text(policy.lock_minutes)}"
  }

  wait = length_text(policy.reset_minutes)
  reset = match policy.reset_from {
    :last_failure => "The count resets {wait} after the latest failure."
    :first_failure => "The count resets {wait} after the first failure."
    :each_failure => "Each failure counts for {wait}."
  }

  sign_in = if policy.sign_in_resets { "clears" } else { "doesn't clear" }
  "At {policy.limit.with_noun("failure", "failures")} the account locks {lasts}. {reset} A good sign-in {sign_in} the count."
}

pub fn schedule_lines(schedule: Schedule) -> List<Text> {
  usual = schedule.usual.map(hours => "On {days_text(hours.days)}, {hours_text(hours)}")
  extra = schedule.also_on.map(span => "On {span_text(span)}")
  if usual.is_empty() and extra.is_empty() { return ["Never on"] }
  usual + extra + schedule.known_off.map(span => "Off {span_text(span)}")
}

fn days_text(days: [Int]) -> Text {
  if days == every_day { return "every day" }
  if days == working_days { return "weekdays" }
  days.map(day => weekday_names[day]).join(", ")
}

fn hours_text(hours: Hours) -> Text {
  if hours.from == 0 and hours.until == 0 { return "all day" }
  next_day = if hours.until <= hours.from { " the next day" } else { "" }
  "{clock_text(hours.from)} to {clock_text(hours.until)}{next_day}"
}

fn span_text(span: Span) -> Text {
  if span.until == no_end { return "since {time_text(span.from)}" }
  is_one_day = midnight(span.from) == midnight(span.until)
  "{time_text(span.from)} to {if is_one_day { clock_text(span.until) } else { time_text(span.until) }}"
}
