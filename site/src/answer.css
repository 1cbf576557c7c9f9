.answer[data-mood="question"] { background: #eef7ff }
.answer[data-mood="complaint"] { background: #fff0ed }

svg { display: block; width: 100% }
.big-mark { fill: var(--ink); font-size: 96px; font-weight: 800; text-anchor: middle }
