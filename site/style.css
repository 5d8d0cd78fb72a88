@import "stet/look";
@palette { color: #ff9a4d; gray: cool }

body { background: #070a12; }
main { background: none; display: flex; flex-direction: column; min-height: 100dvh; }
main > header { display: flex; align-items: center; gap: 0.25rem 1.5rem; padding: 0.75rem 1.5rem 0.25rem; }
h1 { margin: 0; font: 400 1.5rem/1.2 Georgia, serif; color: #dcecff; white-space: nowrap; }

.stage { position: relative; flex: 1; min-height: min(56vw, 20rem); }
.stage canvas { position: absolute; inset: 0; width: 100%; height: 100%; touch-action: pan-y; cursor: grab; }
.stage canvas:active { cursor: grabbing; }
.stage .alert { position: absolute; inset: 40% auto auto 50%; translate: -50%; }
