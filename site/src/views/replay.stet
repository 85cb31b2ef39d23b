import icons { Icon }
import ../desk
import ../rules/ledger { steps }
import ../rules/minutes { Minute, Span, day, day_text, hour, midnight, time_text }
import ../rules/playback { Playback }
import ../rules/wording { worked_out_text }
import ./tables { LockoutTable, StepTable }
import ./timeline { Timeline }

type Zoom = whole_case | one_day(Minute) | lockout(Minute)

pub view Replay(playback: Playback) {
  var chosen = Zoom.whole_case

  live whole = Span {
    from: midnight(desk.case.history.changed_at),
    until: midnight(desk.case.history.checked_until) + day,
  }

  // The zooms that the arrows step through.
  live siblings: List<Zoom> = match @chosen {
    :whole_case => []
    :one_day(_) => List.filled_by(@whole.length() / day, i => Zoom.one_day(@whole.from + i * day))
    :lockout(_) => desk.case.history.lockouts.map(lockout => Zoom.lockout(lockout.at))
  }

  // The chosen day or lockout may since have left the case.
  live place = @siblings.find(@chosen)
  live zoom: Zoom = if @place is none { :whole_case } else { @chosen }
  live window = window_of(@zoom, @whole)
  live ledger = steps(playback)

  <section class="sheet replay" id="replay" tabindex="-1">
    <header>
      <hgroup>
        <h2>"The replay" <span class="muted">{zoom_text(@zoom)}</span></h2>
        <p class="members">
          for i, member in playback.members key i {
            <span class="member-{i}">
              <span class="swatch"></span>" {desk.findings.names([member])}"
            </span>
          }
          if worked_out_text(playback.worked_out) is some(habit) { <small>{habit}</small> }
        </p>
      </hgroup>
      if @place is some(place) {
        <div class="row">
          <button
            class="icon small"
            aria-label="Earlier"
            disabled={place == 0}
            on.click={@chosen = @siblings[place - 1]}
          >
            <Icon name={icons.chevron_left}/>
          </button>
          <button
            class="icon small"
            aria-label="Later"
            disabled={place + 1 == @siblings.size}
            on.click={@chosen = @siblings[place + 1]}
          >
            <Icon name={icons.chevron_right}/>
          </button>
          <button class="small" on.click={@chosen = :whole_case}>"Whole case"</button>
        </div>
      } else {
        <small class="muted">"Pick a day or a lockout to see every count."</small>
      }
    </header>
    <Timeline
      playback={playback}
      ledger={@ledger}
      window={@window}
      on.day={@chosen = :one_day(value)}
      on.lockout={@chosen = :lockout(value)}
    />
    if @zoom == :whole_case {
      <LockoutTable playback={playback}/>
    } else {
      <StepTable playback={playback} ledger={@ledger.filter(step => @window.has(step.at))}/>
    }
  </section>
}

fn window_of(zoom: Zoom, whole: Span) -> Span {
  match zoom {
    :whole_case => whole
    :one_day(start) => Span { from: start, until: start + day }
    :lockout(at) => {
      half_hour = at - at.floor_mod(30)
      Span { from: half_hour - 2 * hour, until: half_hour + hour }
    }
  }
}

fn zoom_text(zoom: Zoom) -> Text {
  match zoom {
    :whole_case => ""
    :one_day(start) => " of {day_text(start)}"
    :lockout(at) => " around {time_text(at)}"
  }
}
