.advice { display: grid; gap: 0.5rem; align-content: start; min-height: 9.6rem }
header { display: flex; align-items: start; justify-content: space-between; gap: 1rem }
header button { flex: none }
h2 { margin: 0.1rem 0; font: 600 1.8rem/1.2 var(--font-heading) }
p { margin: 0 }
.reason { color: var(--muted-foreground) }
.hold h2 { color: var(--ember) }
.shut_off h2 { color: var(--mature) }

.notices { display: grid; gap: 0.4rem }
.notice { display: flex; align-items: center; gap: 0.6rem; min-height: 2.3rem; padding: 0.25rem 0.4rem 0.25rem 0.7rem; border-radius: 0.5rem; line-height: 1.3 }
.notice span { flex: 1 }
.notice :global(svg), .notice button { flex: none }
.tip { background: #ffffff0a; color: var(--muted-foreground) }
.reminder { background: #ffb4541c; color: #ffd9a3 }
.close-call { background: #f2d95c1a; color: #f4e6a1 }
.conflict, .cracks { background: #ff8a7520; color: #ffc2b6 }

@media (max-width: 36rem) {
  header { flex-direction: column; gap: 0.5rem }
  .basis { font-size: 0.66rem; letter-spacing: 0.04em }
}
