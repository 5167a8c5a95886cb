.stone { fill: #e9dfc6; transition: opacity 0.6s; }
.trodden { opacity: 0.25; }
.pip { transition: translate 0.7s ease-in-out, opacity 1s; }
.caught .pip { opacity: 0; }
.foot { transform-origin: 1px -20px; }
.kicked .foot { rotate: -65deg; transition: rotate 0.15s 0.7s; }
.kicked .can { translate: 8px -12px; rotate: 450deg; animation: fly 1.3s 0.78s backwards; }

@keyframes fly {
  from { translate: 0 0; rotate: 0deg; animation-timing-function: ease-out; }
  50% { translate: 4px -330px; rotate: 225deg; animation-timing-function: ease-in; }
}
