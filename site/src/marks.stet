// Each call has a shape as well as a color, so that nobody has to tell them by color alone.
import ./calls { Call }

table outline(call: Call) -> Str {
  :circle => "M0 -9a9 9 0 1 0 .01 0z"
  :swing  => "M0 -1a2.5 2.5 0 0 1 0 5a5 5 0 0 1 -5 -5a7.5 7.5 0 0 1 15 0a10 10 0 0 1 -10 10"
  :star   => "M0 -10l2.9 6.6l7.1 .7l-5.4 4.8l1.6 7l-6.2 -3.7l-6.2 3.7l1.6 -7l-5.4 -4.8l7.1 -.7z"
  :dosido => "M-9 -5h18m-5 -5l5 5l-5 5M9 5h-18m5 -5l-5 5l5 5"
}

// The shape is some 24 units across, around the origin.
pub view Shape(call: Call) {
  <path
    d={outline(call)}
    fill="none"
    stroke="currentColor"
    stroke-width="2.4"
    stroke-linecap="round"
    stroke-linejoin="round"
  />
}

pub view Mark(call: Call) {
  <svg class="mark" viewBox="-12 -12 24 24" aria-hidden="true"><Shape call={call}/></svg>
}

pub view Chip(call: Call) {
  <span class="call-chip call-{call.name}"><Mark call={call}/>{call.label}</span>
}
