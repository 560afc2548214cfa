.tape {
  min-height: 12.5rem;
  padding: 1.1rem 1.1rem 1.8rem;
  border-radius: 4px 4px 0 0;
  color: #33291a;
  background: linear-gradient(#0003, transparent 1.1rem), var(--paper);
  font: 0.92rem/1.5 var(--digits);
  /* This tears the bottom edge. */
  mask: conic-gradient(from -45deg at bottom, #000 90deg, transparent 0) bottom / 14px 100% repeat-x;
}

h2, h3 { color: #6b5a3c; font: 700 0.75rem/1.8 var(--digits) }
h2 { margin-bottom: 0.4rem; letter-spacing: 0.08em; text-transform: uppercase }

.sum { margin-top: 0.5rem; padding-top: 0.4rem; border-top: 1px dashed #b3a27f }
.figure { display: grid; grid-template-columns: 1.2rem 7.5rem 1fr; font-size: 1.1rem }
.figure span + span { text-align: right }
.figure :nth-child(2) { letter-spacing: 0.18em }
.answer { border-top: 2px solid; font-weight: 700 }
.remark { color: #ab2f14; font-size: 0.8rem }
