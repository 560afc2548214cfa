.tape {
  min-height: 12.5rem;
  padding: 1.1rem 1.1rem 1.8rem;
  border-radius: 4px 4px 0 0;
  color: #33291a;
  background: linear-gradient(#0003, transparent 1.1rem), var(--paper);
  font: 0.92rem/1.5 var(--digits);
  /* This tears the bottom edge. */
  mask: conic-gradient(from -45deg at bottom, #000 90deg, transparent 0) bottom / 14px 100% repeat-x;
}

h2, h3 { color: #6b5a3c; font: 700 0.75rem/1.8 var(--digits) }
h2 { margin-bottom: 0.4rem; letter-spacing: 0.08em; text-transform: uppercase }

.sum { margin-top: 0.5rem; padding-top: 0.4rem; border-top: 1px dashed #b3a27f }
.figure { display: grid; grid-template-columns: 1.2rem 7.5rem 1fr; font-size: 1.1rem }
.figure span + span { text-align: right }
.figure :nth-child(2) { letter-spacing: 0.18em }
.answer { border-top: 2px solid; font-weight: 700 }
.remark { color: #ab2f14; font-size: 0.8rem }

/* Beside the board, the tape ends above the window's foot. Below the board, the page scrolls. */
@media (width > 1100px) {
  .tape { display: flex; flex-direction: column; max-height: max(32rem, 100dvh - 6rem) }

  .middle {
    margin: 0.5rem -1.1rem 0;
    padding: 0 1.1rem;
    overflow-y: auto;
    outline-color: #33291a;
    outline-offset: -2px;
    scrollbar-color: #6b5a3c transparent;
    scrollbar-width: thin;
    /* A shadow marks an edge that has more beyond it. At either end, the paper covers it. */
    background:
      linear-gradient(var(--paper) 50%, transparent) top / 100% 2rem no-repeat local,
      linear-gradient(transparent, var(--paper) 50%) bottom / 100% 2rem no-repeat local,
      linear-gradient(#0005, transparent) top / 100% 0.8rem no-repeat,
      linear-gradient(transparent, #0005) bottom / 100% 0.8rem no-repeat;
  }

  .middle > :first-child { margin-top: 0 }
}
