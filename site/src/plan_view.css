.brief { justify-self: stretch; margin-top: 0.625rem; padding-top: 0.625rem; border-top: 1px solid var(--border) }
.brief p { margin: 0 }
