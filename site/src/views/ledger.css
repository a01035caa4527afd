.pieces { max-height: 310px; --row-background: var(--panel); text-wrap-style: balance; overflow-wrap: anywhere }
.ledger-sum { margin: 0; padding-top: 10px; border-top: 1px solid var(--muted-foreground) }
