// Draws Uncle Jeb, the caller, and what he says.
import ./barn { Bale }
import ./calls { Call }

pub type Line = nothing | chatter(Text) | call(Call) | hiccup | cheer(Call) | correction(Call)

pub view Caller(line: Line) {
  is_hiccuping = line == :hiccup

  <g transform="translate(330 330)">
    <g transform="translate(-44 0)"><Bale/></g>
    <g transform="translate(60 0)"><Bale/></g>
    <g transform="translate(82 -46)"><Jug/></g>
    <g transform="translate(0 -46)" stroke-linecap="round" stroke-linejoin="round">
      <g class="caller" class.hiccuping={is_hiccuping}>
        <Body is_calling={line != :nothing}/>
        <g transform="translate(0 -134)">
          <Face is_hiccuping={is_hiccuping} is_speaking={line != :nothing}/>
          <g class="hat">
            <path d="M-25 -20l4 -30q21 8 42 0l4 30z" fill="#ecd09a"/>
            <path d="M-24 -25h48" stroke="#7a2a1e" stroke-width="7" stroke-linecap="butt"/>
            <path d="M-48 -28q48 20 96 0" fill="none" stroke="#d9b674" stroke-width="9"/>
          </g>
        </g>
      </g>
    </g>
  </g>
}

view Body(is_calling: Bool) {
  <path d="M-15 -44v34M15 -44v34" stroke="#35558a" stroke-width="22"/>
  <path d="M-28 -5h16M12 -5h16" stroke="#3a1f12" stroke-width="12"/>
  <path d="M-28 -98l-26 22l20 18" fill="none" stroke="#f3e3c0" stroke-width="15"/>
  <g class="arm" class.raised={is_calling}>
    <path d="M28 -98l24 8l20 -14" fill="none" stroke="#f3e3c0" stroke-width="15"/>
    <circle cx="77" cy="-108" r="9" fill="#f0bd96"/>
  </g>
  <ellipse cy="-72" rx="39" ry="42" fill="#f3e3c0"/>
  <path d="M-22 -90h44v16h17a39 42 0 0 1 -78 0h17z" fill="#35558a"/>
  <path d="M-18 -88l-3 -18M18 -88l3 -18" stroke="#35558a" stroke-width="7"/>
  <path d="M-17 -85v.1M17 -85v.1" stroke="#f2b134" stroke-width="6"/>
  <path d="M-10 -72h20v12q-10 6 -20 0z" fill="none" stroke="#6f8fc4" stroke-width="2"/>
  <path d="M-18 -110h36l-18 19z" fill="#d9432f"/>
}

view Face(is_hiccuping: Bool, is_speaking: Bool) {
  cheek = if is_hiccuping { 13 } else { 7 }

  <path d="M-27 -14v14M27 -14v14" stroke="#e9e4da" stroke-width="9"/>
  <circle r="28" fill="#f0bd96"/>
  <circle cx="-19" cy="7" r={cheek} fill="#ec9076"/>
  <circle cx="19" cy="7" r={cheek} fill="#ec9076"/>
  if is_hiccuping {
    <path d="M-10 -7v.1M10 -7v.1" stroke="#fff" stroke-width="16"/>
    <path d="M-7 -6v.1M7 -6v.1" stroke="#24130c" stroke-width="5"/>
  } else {
    <path d="M-14 -5q4 -6 8 0M6 -5q4 -6 8 0" fill="none" stroke="#24130c" stroke-width="3"/>
  }
  <ellipse cy="18" rx="7" ry={if is_speaking and not is_hiccuping { 7 } else { 2 }} fill="#6b1d16"/>
  <path d="M0 6q-14 -2 -27 8q14 8 27 -2q13 10 27 2q-13 -10 -27 -8" fill="#f7f3ea"/>
  <circle cy="3" r="6" fill="#e2725b"/>
}

// The cider is to blame for the hiccups.
view Jug() {
  <path d="M5 -33q16 0 9 14" fill="none" stroke="#7a4a1e" stroke-width="4"/>
  <path d="M-15 0v-20q0 -9 10 -12v-7h10v7q10 3 10 12v20z" fill="#7a4a1e"/>
  <path d="M-15 0v-20h30v20z" fill="#efe0bd"/>
  <path d="M-9 -14l7 8m0 -8l-7 8M2 -14l7 8m0 -8l-7 8" stroke="#3a1f12" stroke-width="1.6"/>
}

pub view Speech(line: Line) {
  <div class="speech" aria-live="assertive">
    match line {
      // An empty bubble stays up between calls, so that the picture doesn't flash.
      :nothing => <p aria-hidden="true"></p>
      :chatter(words) => <p class="chatter">{words}</p>
      :call(call) => <p class="shout call-{call.name}">{call.patter}</p>
      :hiccup => <p class="shout hiccup">"Hic!"</p>
      :cheer(call) => <p class="shout call-{call.name}">"{call.label}! That's the one!"</p>
      :correction(call) => <p class="shout call-{call.name}">"Pardon! I meant {call.label}!"</p>
    }
  </div>
}
