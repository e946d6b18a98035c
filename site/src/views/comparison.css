.comparison { max-width: 78rem; margin-inline: auto; padding: 1.5rem 1rem 3rem }
header { align-items: center }
h2, p { margin: 0 }

@media (max-width: 36rem) {
  button { flex: auto }
}
