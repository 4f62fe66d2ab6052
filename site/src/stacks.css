.wedge { fill: #a5762a; }

/* The blow runs along the row from the left. All of this is over within `tumble_time`. */
.tumbling { --blow: calc(90ms + var(--column) * 25ms); }

.shifting, .piece { translate: 0 var(--to); }
.shifting { animation: shift 380ms cubic-bezier(0.5, 0, 0.6, 1.25) calc(var(--blow) + 140ms) backwards; }
.shifting.jolted { animation: shift 380ms var(--blow) backwards, jolt 200ms var(--blow); }
.piece { animation: part 520ms ease-out var(--blow) backwards; }
.breaking { opacity: 0; animation: hold var(--blow); }
.sifting { opacity: 0; filter: drop-shadow(0 0 2px #fff) drop-shadow(0 0 2px #fff); animation: sift 600ms var(--blow); }

.splinter { opacity: 0; animation: fly 380ms ease-out var(--blow); }
.splinter.blue { fill: #2a4fd0; }
.splinter.gray { fill: #77736c; }

.stream {
  stroke-width: 5;
  stroke-linecap: round;
  stroke-dasharray: 1 7 2 6 1 8 2 6 1 200;
  stroke-dashoffset: 40;
  animation: pour 260ms ease-in calc(var(--blow) + 480ms);
}

.stream.blue { stroke: #5d80ff; }
.stream.gray { stroke: #aca8a1; }

@keyframes shift { from { translate: 0 var(--from); } }
@keyframes jolt { 30% { transform: translateX(7px); } }
@keyframes hold { from, to { opacity: 1; } }
@keyframes pour { to { stroke-dashoffset: -108; } }

@keyframes fly {
  from { opacity: 1; translate: 18px 0; }
  to { opacity: 0; translate: 66px 0; }
}

@keyframes part {
  0% { opacity: 0; translate: 0 var(--from); }
  1% { opacity: 1; }
  40% { translate: calc(var(--side) * 24px) calc(var(--from) - 8px); rotate: calc(var(--side) * 12deg); scale: 0.85; }
}

@keyframes sift {
  0% { opacity: 1; translate: 0 var(--from); animation-timing-function: ease-out; }
  30% { translate: calc(var(--side) * 38px) calc(var(--from) - 12px); scale: 0.85; animation-timing-function: ease-in; }
  75% { opacity: 1; translate: calc(var(--side) * 26px) -12px; rotate: calc(var(--side) * 50deg); scale: 0.65; }
  100% { opacity: 0; translate: 0 16px; rotate: calc(var(--side) * 80deg); scale: 0.2; }
}
