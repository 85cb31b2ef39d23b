// The replay as a picture: the real lockouts, the count of failures, and a lane for each suspect.
import ../desk
import ../rules/chart { axis_marks, axis_step, boxes, count_area, percent_along, ticks }
import ../rules/ledger { Step }
import ../rules/minutes { Minute, Span, clock_text, day, day_text, short_day_text, time_text }
import ../rules/playback { Playback }
import ../rules/suspects { Suspect }
import ../rules/wording { mark_text }

live evidence = desk.findings.evidence

pub view Timeline(
  playback: Playback,
  ledger: [Step],
  window: Span,
  on.day: Minute,
  on.lockout: Minute,
) {
  <div class="timeline">
    <Axis window={window} on.day={on.day(value)}/>
    <Pins playback={playback} window={window} on.lockout={on.lockout(value)}/>
    <Count playback={playback} ledger={ledger} window={window}/>
    for position, suspect in playback.evidence.suspects key position {
      <SuspectLane suspect={suspect} place={playback.members.find(Size(position))} window={window}/>
    }
    if not @evidence.sign_ins.is_empty() {
      <div class="lane">
        <span class="name">"Good sign-ins"</span>
        <Track window={window}>
          <path class="sign-ins" d={ticks(checked_part(window), @evidence.sign_ins)}/>
        </Track>
      </div>
    }
  </div>
  <ul class="legend" aria-label="Legend">
    <li><span class="pin explained"></span>"Explained"</li>
    <li><span class="pin"></span>"Not explained"</li>
    if playback.stretches.any(stretch => stretch.is_mistake()) {
      <li><span class="pin mistake"></span>"Caller's mistake"</li>
    }
    <li><span class="cross">"×"</span>"Only in the replay"</li>
    <li><span class="chip-of locked"></span>"Locked"</li>
    <li><span class="chip-of awake"></span>"Awake"</li>
    <li><span class="chip-of attempt"></span>"Attempt"</li>
    <li><span class="chip-of off"></span>"Known to be off"</li>
  </ul>
}

fn checked_part(window: Span) -> Span {
  Span { ..window, until: min(window.until, @evidence.history.period().until) }
}

view Axis(window: Span, on.day: Minute) {
  <div class="lane axis">
    <div class="track">
      for mark in axis_marks(window) {
        <span class="mark" style.left="{percent_along(window, mark)}%">
          if axis_step(window) >= day {
            <button class="link" aria-label="Zoom to {day_text(mark)}" on.click={on.day(mark)}>
              {short_day_text(mark)}
            </button>
          } else {
            {clock_text(mark)}
          }
        </span>
      }
    </div>
  </div>
}

view Pins(playback: Playback, window: Span, on.lockout: Minute) {
  <div class="lane pins">
    <span class="name">"Real lockouts"</span>
    <div class="track">
      for i, stretch in playback.stretches key i {
        at = stretch.ending.lockout_at() else continue
        if not window.has(at) { continue }
        mark = mark_text(stretch.is_mistake())
        <button
          class="plain pin"
          class.mistake={stretch.is_mistake()}
          class.explained={stretch.is_explained()}
          style.left="{percent_along(window, at)}%"
          aria-label="Zoom to lockout {i + 1}{mark}"
          data-tip="{time_text(at)}{mark}"
          on.click={on.lockout(at)}
        >
          "{i + 1}"
        </button>
      }
    </div>
  </div>
}

view Count(playback: Playback, ledger: [Step], window: Span) {
  live limit = @evidence.policy.limit
  live spans = playback.stretches.map(stretch => stretch.span)
  live checked_until = max(@evidence.history.checked_until, window.from)

  <div class="lane count">
    <span class="name">"Failures counted"<small>"locks at {@limit}"</small></span>
    <div class="track">
      <Guides window={window}/>
      <svg
        class="counts"
        viewBox="0 0 {window.length()} 1"
        preserveAspectRatio="none"
        aria-hidden="true"
      >
        <path class="locked" d={boxes(window, @evidence.history.locked_spans(@evidence.policy))}/>
      </svg>
      if @checked_until < window.until {
        <span class="unchecked" style.left="{percent_along(window, @checked_until)}%">
          "Not checked"
        </span>
      }
      <svg
        class="counts"
        viewBox="0 {-@limit} {window.length()} {@limit}"
        preserveAspectRatio="none"
        role="img"
        aria-label="The count of failures over time"
      >
        for place in reverse 0..playback.members.size {
          <path class="member-{place}" d={count_area(window, @spans, ledger, place + 1)}/>
        }
      </svg>
      for at in playback.stretches.flat_map(
        stretch => stretch.false_alarms.map(lock => lock.at()).filter(it => window.has(it))
      ) {
        <span
          class="cross"
          style.left="{percent_along(window, at)}%"
          data-tip="Only the replay locks, on {time_text(at)}"
        >
          "×"
        </span>
      }
    </div>
  </div>
}

// `place` is the suspect's place among the members. The others are taken to have the new password.
view SuspectLane(suspect: Suspect, place: Size?, window: Span) {
  <div class="lane suspect" class.member-0={place == 0} class.member-1={place == 1}>
    <span class="name">{suspect.source.name}<small>{suspect.device_name}</small></span>
    <Track window={window} off={suspect.schedule.known_off}>
      <path class="awake" d={boxes(window, suspect.schedule.awake_spells(window))}/>
      if place is not none {
        <path class="attempts" d={ticks(checked_part(window), suspect.bursts)}/>
      }
    </Track>
  </div>
}

view Track(window: Span, off: [Span] = [], children: view()) {
  <div class="track">
    <Guides window={window}/>
    <svg
      class="strip"
      viewBox="0 0 {window.length()} 1"
      preserveAspectRatio="none"
      aria-hidden="true"
    >
      children()
    </svg>
    for i, span in off key i {
      left = percent_along(window, max(span.from, window.from))
      right = percent_along(window, min(span.until, window.until))
      if left < right {
        <span class="strip off" style.left="{left}%" style.width="{right - left}%"></span>
      }
    }
  </div>
}

// These lines run through every lane, so the eye can follow a lockout down to what was awake.
view Guides(window: Span) {
  <svg
    class="guides"
    viewBox="0 0 {window.length()} 1"
    preserveAspectRatio="none"
    aria-hidden="true"
  >
    <path class="grid" d={ticks(window, axis_marks(window))}/>
    <path
      class="lockouts"
      d={ticks(window, @evidence.history.lockouts.map(lockout => lockout.at))}
    />
  </svg>
}
