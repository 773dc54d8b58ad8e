svg { display: block; width: 100%; overflow: visible }
text { fill: var(--muted-foreground); font-size: 11px }

.brickwork { fill: url(#bricks); stroke: #2a1d16; stroke-width: 2 }
.chamber { stroke: #c9a784; stroke-opacity: 0.55; stroke-width: 5 }
.steel { fill: none; stroke: #4a4643; stroke-width: 6; stroke-linecap: round }
.shelf { fill: #d9c3a5; fill-opacity: 0.75; stroke: #5a2a10; stroke-opacity: 0.5 }
.props { fill: none; stroke: #8a5a38; stroke-opacity: 0.55; stroke-width: 5 }
.pipe { fill: none; stroke: #b8923c; stroke-width: 4; stroke-linejoin: round }
.nozzle { stroke: #8d8a86; stroke-width: 13 }
.spyhole { fill: #d9c3a5; stroke: #2a1d16 }
.probe { stroke: #f2eee8; stroke-width: 3; stroke-linecap: round }
.probe-head { fill: #8d8a86; stroke: #1b1512 }
.damper { fill: none; stroke: #d6d2cc; stroke-width: 4; stroke-linecap: round }

.fire { --flame: #6f9dff; --core: #d6ecff; --smoke: #fff1 }
.oxidizing { --flame: #4f6cff }
.reducing { --flame: #ffb13b; --core: #fff6cf; --smoke: #aaa3 }
.smoky { --flame: #ff7a22; --core: #ffd36b; --smoke: #7c7570cc }

.flame { fill: var(--flame); opacity: 0.8; animation: flicker 0.37s infinite alternate ease-in-out }
.core { fill: var(--core); animation-duration: 0.23s }

.smoke { fill: var(--smoke); opacity: 0; filter: blur(3px); animation: rise 2.4s infinite linear }
.smoke:nth-child(2) { animation-delay: -0.8s }
.smoke:nth-child(3) { animation-delay: -1.6s }

@keyframes flicker { to { transform: scale(0.88, 1.08) skewX(1.5deg) } }

@keyframes rise {
  20% { opacity: 1 }
  to { transform: translate(14px, -48px) scale(1.8); opacity: 0 }
}

@media (prefers-reduced-motion: reduce) {
  .flame, .smoke { animation: none }
}
