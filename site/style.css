@import "stet/look";

@palette { color: #f0a6b4 }

main { display: grid; grid-template-rows: auto 1fr auto; height: 100dvh; background: #130f28 }

.stage { position: relative; min-height: 0 }
.stage canvas { position: absolute; inset: 0; width: 100%; height: 100%; max-width: none; object-fit: cover }

.dock { display: flex; align-items: center; justify-content: center; gap: 1rem; padding: 1rem }
.dip { touch-action: none; user-select: none }
