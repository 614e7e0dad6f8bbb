.entry { overflow-wrap: anywhere }

.refused, .unknown, .unasked, .disputed, .unchecked {
  border-radius: 0.3em;
  padding: 0.05em 0.4em;
  white-space: nowrap;
}

.refused { background: var(--destructive-soft); color: var(--destructive) }
.unknown { background: light-dark(#efe8fb, #35294d); color: light-dark(#5f3aa8, #cdb8f7) }
.unasked { color: var(--warning); outline: 1px dashed; outline-offset: -1px }
.disputed { background: var(--warning-soft); color: var(--warning) }
.unchecked { background: var(--unchecked); color: var(--muted-foreground); font-weight: 400 }
.skipped, .waiting { color: var(--muted-foreground); font-weight: 400; white-space: nowrap }
.waiting { font-style: italic }
