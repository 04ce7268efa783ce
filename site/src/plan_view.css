.brief { justify-self: stretch; margin-top: 0.625rem; padding-top: 0.625rem; border-top: 1px solid var(--border) }
.brief p { margin: 0 }
.brief strong { white-space: nowrap }

.whole-plan { justify-self: stretch; margin-top: 0.625rem; border-top: 1px solid var(--border); text-align: start }
.whole-plan h3 { margin: 0.625rem 0 0.125rem; font-size: 1rem }

.instructions { margin: 0; padding-inline-start: 1.1em; font-variant-numeric: tabular-nums }
.instructions li { margin: 0 }

.alert { max-width: none }
