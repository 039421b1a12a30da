.question { display: grid; gap: 0.75rem; }
.question small { font-size: 0.8rem; }

@media (max-width: 48rem) {
  .question { gap: 0.5rem; }
}
