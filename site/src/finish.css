.finish {
  display: flex;
  flex-wrap: wrap;
  align-items: center;
  justify-content: center;
  gap: 0.5rem 0.9rem;
  padding: 0.6rem 1rem;
  border: 1px solid #ffc44d66;
  border-radius: 1rem;
  background: #ffc44d14;
  animation: rise 0.4s ease-out;
}

.finish :global(.stars) { font-size: 1.5rem }
p { flex: 1 1 12rem; font: 700 1.05rem/1.3 var(--font-heading) }

@keyframes rise { from { opacity: 0; transform: translateY(0.6rem) } }
