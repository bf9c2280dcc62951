// The chapel, with the choir standing in order of pitch.
import ../rules/pitch { Pitch, bell_count }
import ../sound/handbell
import ./ringer { AbsentRinger, Ringer }

// The children are drawn in the air above the choir.
pub view Stage(missing: Pitch, ringing: [Pitch], children: view()) {
  <div
    class="stage"
    role="img"
    aria-label="A handbell choir, with an empty place at the {pitch.name(missing)} bell"
  >
    <div class="windows">
      for _ in 0..5 { <div></div> }
    </div>
    <div class="air">children()</div>
    <div class="choir">
      for bell in 0..bell_count {
        <div class="place" class.yours={bell == missing} class.sounding={ringing.has(Pitch(bell))}>
          if bell == missing {
            <AbsentRinger bell={bell} swings={handbell.times_rung}/>
          } else {
            <Ringer bell={bell} is_ringing={ringing.has(Pitch(bell))}/>
          }
          <span>{pitch.label(bell)}</span>
        </div>
      }
    </div>
  </div>
}
