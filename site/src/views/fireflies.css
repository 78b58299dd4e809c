circle { fill: #fff0a8; stroke: #ffc94d55; stroke-width: 9; opacity: 0; animation: fly 2s 0.4s ease-out; }

@keyframes fly {
  from { translate: 60px 0; opacity: 1; }
  70% { opacity: 1; }
}
