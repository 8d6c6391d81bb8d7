.words { display: grid; grid-template-columns: minmax(0, 1fr) auto; gap: 0 0.35rem }
.words > button { align-self: end }
#words-notice { grid-column: 1 / -1; overflow-wrap: anywhere }
.note { margin-top: 0.5rem }
