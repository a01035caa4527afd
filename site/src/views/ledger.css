.pieces { max-height: 310px; --row-background: var(--panel) }
.ledger-sum { margin: 10px 12px 0 }
