.welcome { display: grid; align-items: center; gap: 2rem; min-height: 100dvh; padding: 1rem }
.pitch {
  display: grid; align-content: center; align-self: stretch; gap: 1.25rem;
  padding: clamp(1.5rem, 6vw, 5rem); border-radius: 1.25rem; font-size: 1.1rem;
  color: #f6e9dc; background: radial-gradient(circle at 90% 0, #9a5226, #3a2014 65%);
}
.pitch p { margin: 0 }
.wordmark { display: flex; align-items: center; gap: .5rem; font-weight: 600; color: #f0c08d }
.slogan { font: 600 clamp(1.8rem, 4vw, 3.2rem) / 1.1 var(--font-heading) }

@media (min-width: 50rem) { .welcome { grid-template-columns: 1fr 1fr } }
