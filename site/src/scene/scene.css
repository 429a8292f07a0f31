.scene { position: relative; overflow: hidden; user-select: none; -webkit-user-select: none }
svg { position: absolute; inset: 0; width: 100%; height: 100%; max-width: none }
.land { will-change: transform }
.drawable { cursor: crosshair; touch-action: pinch-zoom }
.drawable .looming { cursor: pointer }
.looming { animation: loom 0.9s ease-out }

@keyframes loom {
  from { opacity: 0 }
}
