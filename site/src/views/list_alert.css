.list-alert { display: flex; flex-wrap: wrap; align-items: center; gap: 0.4rem 1rem; padding: 0.5rem 1rem; background: var(--flag-wash); color: var(--ink); font-size: 0.875rem }
p { flex: 1 1 20rem; max-height: 20dvh; margin: 0; overflow: auto; overflow-wrap: anywhere }

@media print {
  .list-alert { display: none }
}
