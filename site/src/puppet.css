.puppet { transform-origin: 50% 70%; transition: rotate 350ms, translate 150ms }

.tint { fill-opacity: 0.16 }
.tint[data-motion="eyeball"] { fill: white; fill-opacity: 1 }
.tint[data-motion="pupil"] { fill-opacity: 1 }

/* A tint of the black crayon would be a gloomy gray. */
.tint.warm { fill: #ffc400 }

.highlights path { stroke: color-mix(in srgb, var(--part) 45%, white); stroke-width: 21 }

.throat { fill: #571528 }
.tongue { fill: #ff8199 }
.teeth { fill: none; stroke: white; stroke-width: 34 }
:is([data-shape="round"], [data-shape="pucker"]) .teeth { display: none }

[data-motion] {
  transform-box: fill-box;
  transform-origin: center;
  transition: translate 200ms, rotate 200ms, scale 200ms, transform 80ms;
}

/* Under the pen it's at rest at once, since a quick stroke is over before it could ease back. */
.still { transition: none }
.still [data-motion] { transition: transform 80ms }

/* It reads the line from the bubble. */
[data-expression="talking"] [data-motion="pupil"] { translate: 9px -2px }
[data-expression="talking"] [data-part="brow"] { translate: 0 -6px }

/* It cocks its head, stares, and raises one brow. */
[data-expression="question"] { rotate: 6deg }
[data-expression="question"] [data-motion="eyeball"] { scale: 1.14 }
[data-expression="question"] [data-motion="left_brow"] { translate: 0 -28px; rotate: -14deg }
[data-expression="question"] [data-motion="right_brow"] { translate: 0 -2px; rotate: -8deg }

/* It scowls, rolls its eyes, and shakes its head. */
[data-expression="complaint"] { animation: shake 700ms ease-in-out infinite }
[data-expression="complaint"] [data-motion="eyeball"] { scale: 1.05 0.6 }
[data-expression="complaint"] [data-motion="pupil"] { translate: -11px -7px; scale: 1 0.8 }
[data-expression="complaint"] [data-motion="left_brow"] { translate: 8px 18px; rotate: 22deg }
[data-expression="complaint"] [data-motion="right_brow"] { translate: -8px 18px; rotate: -22deg }

.blinking :is([data-motion="eyeball"], [data-motion="pupil"]) { transform: scaleY(0.1) }

@keyframes shake { 25% { rotate: -3deg } 75% { rotate: 3deg } }

@media (prefers-reduced-motion: reduce) {
  .puppet { animation: none; translate: none !important }
}
