.bees { pointer-events: none; }
.wing { fill: #fff; opacity: 0.75; }
.bee { translate: -50px -20px; }

@media (prefers-reduced-motion: no-preference) {
  .bee { animation: circle 6s ease-in-out infinite; }
}

/* A bee turns round at each end of its flight, so that it always flies head first. */
@keyframes circle {
  0% { translate: -70px 0; scale: 1 1; }
  22% { translate: 0 -46px; }
  45% { translate: 70px -6px; scale: 1 1; }
  50% { translate: 70px 0; scale: -1 1; }
  72% { translate: 0 26px; }
  95% { translate: -70px 6px; scale: -1 1; }
  100% { translate: -70px 0; scale: 1 1; }
}
