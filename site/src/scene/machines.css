.shadow { fill: #0c2a1d; opacity: 0.25 }
.tower { fill: #e9f0ee }
.tower-shade { fill: #a9bcb9 }
.blade { fill: #dbe6e3; stroke: #18302a; stroke-opacity: 0.3; stroke-width: 0.8 }
.tip { fill: var(--weight) }
.hub { fill: var(--weight); stroke: #18302a; stroke-opacity: 0.5 }
.disc { fill: white; opacity: 0 }

/* A turbine in the fog is a silhouette. */
.fogbound :is(.tower, .tower-shade, .blade, .tip, .hub) { fill: #6f8996; stroke: none }
.fogbound .shadow { opacity: 0.08 }

.turning .blade { fill: white }
.turning .disc { opacity: 0.2 }

.light-weight { --lap: 0.9s }
.medium-weight { --lap: 1.3s }
.heavy-weight { --lap: 1.8s }

/* Every size is at full speed at once, so that a slow wind-up can't pass for a longer delay. */
@media (prefers-reduced-motion: no-preference) {
  .turning .rotor { animation: spin var(--lap) linear infinite }
}

@keyframes spin {
  to { transform: rotate(1turn) }
}
