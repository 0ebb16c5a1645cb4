.commitment { gap: 0.6rem }
header { display: flex; align-items: start; gap: 0.25rem; margin-bottom: 0.25rem }
header > div { display: grid; flex: 1; gap: 0.3rem; min-width: 0 }
h2 { font-size: 1.35rem; overflow-wrap: anywhere }
.summary { font-size: 0.92rem }
.month { display: grid; gap: 0.25rem; padding-top: 0.6rem; border-top: 1px solid var(--border) }
.line { display: flex; align-items: center; gap: 0.75rem }
.line button { flex: none }
.reason { color: var(--muted-foreground); font-size: 0.92rem }

@media (width >= 40rem) {
  .reason { margin-left: 7.25rem }
}
