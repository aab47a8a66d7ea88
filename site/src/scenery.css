svg { position: absolute; inset: 0; width: 100%; height: 100%; }

@media (prefers-reduced-motion: no-preference) {
  .twinkle { animation: twinkle 3s ease-in-out infinite alternate; }
  .twinkle:nth-child(4n + 1) { animation-delay: -1.5s; }
  .rain { animation: rain 0.5s linear infinite; }
  .lightning { animation: lightning 6s linear infinite; }
}

@keyframes twinkle { to { opacity: 0.1; } }
@keyframes rain { to { transform: translate(-5px, 16px); } }

@keyframes lightning {
  0%, 8% { opacity: 1; }
  30%, 98% { opacity: 0.2; }
}
